// The beds, and which crop has each stretch of them.
import ./days { Day, FarmDay, Span, short }
import ./flowers { FlowerId, Spacing }
import ./questions { Feet }

pub data Bed { name: Text, feet: Feet, free_from: FarmDay, is_tunnel: Bool = false }

// The days from planting until the ground is cleared. A perennial's never is.
pub data Stay { from: Day, until: Day? } where until is not some(cleared) or from < cleared

fn Stay.is_over_by(self, day: Day) -> Bool { @until is some(cleared) and cleared <= day }

pub fn Stay.has(self, day: Day) -> Bool { @from <= day and not @is_over_by(day) }

pub fn Stay.in_words(self) -> Text {
  until = @until else return "goes in on {short(@from)} and stays"
  Span { from: @from, until }.in_words()
}

// One sowing's need for ground, which it takes in whole steps of `step` inches.
pub data Tenant { flower: FlowerId, sowing: Int, days: Stay, is_in_tunnel: Bool, step: Spacing }

// `bed` is a position in the layout's beds, and `start` and `end` are feet from that bed's head.
pub data Stretch { bed: Size, start: Int, end: Int, tenant: Tenant }

pub fn Stretch.feet(self) -> Int { @end - @start }

spec fn holds(stretch: Stretch, bed: Int, foot: Int, day: Day) -> Bool {
  days = stretch.tenant.days
  is_cleared = days.until is some(until) and until <= day
  stretch.bed == bed and stretch.start <= foot < stretch.end and days.from <= day and not is_cleared
}

spec fn are_apart(a: Stretch, b: Stretch) -> Bool {
  a.bed != b.bed
    or a.end <= b.start
    or b.end <= a.start
    or a.tenant.days.is_over_by(b.tenant.days.from)
    or b.tenant.days.is_over_by(a.tenant.days.from)
}

spec fn fits(stretch: Stretch, bed: Bed) -> Bool {
  0 <= stretch.start < stretch.end <= bed.feet
    and bed.free_from <= stretch.tenant.days.from
    and bed.is_tunnel == stretch.tenant.is_in_tunnel
}

spec fn is_within_a_bed(stretch: Stretch) -> Bool { 0 <= stretch.start < stretch.end <= 1000 }

// `stretches` are one wedding's, and `taken` are those of the weddings that were booked before it.
pub type Layout {
  pub readonly beds: List<Bed>,
  pub readonly taken: List<Stretch>,
  pub readonly stretches: List<Stretch>,
}
  claim every stretch in @stretches {
    every earlier in @taken { are_apart(earlier, stretch) }
  }
  claim every stretch in @taken { is_within_a_bed(stretch) }
  claim every later in 0..@stretches.size {
    every earlier in 0..later { are_apart(@stretches[earlier], @stretches[later]) }
  }
  // Nothing runs off the end of its bed, or goes in before the bed's last crop is out.
  claim every stretch in @stretches {
    stretch.bed < @beds.size and fits(stretch, @beds[stretch.bed])
  }

pub proof fn no_foot_holds_two_crops(
  layout: Layout,
  first: Size,
  second: Size,
  bed: Int,
  foot: Int,
  day: Day,
) {
  require first < second < layout.stretches.size
  claim not (holds(layout.stretches[first], bed, foot, day)
    and holds(layout.stretches[second], bed, foot, day))
}

pub fn Layout.new(take beds: List<Bed>) -> Layout { Layout { beds, taken: [], stretches: [] } }

// Sets aside an earlier wedding's ground, before this one has any.
pub fn Layout.keep_clear_of(edit self, earlier: Layout) {
  proved require @stretches.is_empty()

  @taken.extend(earlier.stretches)
}

// The first foot of a bed past everything that's in it on any of these days.
fn first_free_foot(stretches: [Stretch], bed: Size, days: Stay) -> Int {
  claim result >= 0
  claim every stretch in stretches {
    if is_in_the_way(stretch, bed, days) { stretch.end <= result }
  }

  claim result == 0
    or any stretch in stretches { is_in_the_way(stretch, bed, days) and stretch.end == result }

  var foot = 0
  for stretch in stretches {
    if is_in_the_way(stretch, bed, days) { foot = max(foot, stretch.end) }
  }

  foot
}

fn is_in_the_way(stretch: Stretch, bed: Size, days: Stay) -> Bool {
  stretch.bed == bed
    and not days.is_over_by(stretch.tenant.days.from)
    and not stretch.tenant.days.is_over_by(days.from)
}

// Whether a crop stands in any of the feet that a step from `foot` would take, during its stay.
spec fn is_blocked(stretches: [Stretch], bed: Size, foot: Int, tenant: Tenant) -> Bool {
  any stretch in stretches {
    is_in_the_way(stretch, bed, tenant.days)
      and foot < stretch.end
      and (stretch.start - foot) * 12 < tenant.step
  }
}

// Whether a bed is closed to a sowing, or hasn't one step anywhere that's empty for its whole stay.
spec fn is_full(
  taken: [Stretch],
  stretches: [Stretch],
  at: Size,
  bed: Bed,
  tenant: Tenant,
) -> Bool {
  bed.is_tunnel != tenant.is_in_tunnel
    or tenant.days.from < bed.free_from
    or every foot in 0..bed.feet {
      (bed.feet - foot) * 12 < tenant.step
        or is_blocked(taken, at, foot, tenant)
        or is_blocked(stretches, at, foot, tenant)
    }
}

// Beds that come free late are filled first, to save the others for crops that need them sooner.
fn filling_order(beds: [Bed]) -> List<Int> {
  claim never panics
  claim every at in result { 0 <= at < beds.size }
  claim every at in 0..beds.size { result.has(at) }

  List.filled_by(beds.size, at => at).sorted_by(at => -beds[at].free_from)
}

// Gives a sowing up to `steps`, running on from one bed into the next, and returns how many it got.
pub fn Layout.place(edit self, tenant: Tenant, steps: Int) -> Int {
  require steps >= 0
  claim never panics
  claim 0 <= result <= steps

  claim @adds_to(old self, [tenant])

  // It gets less than it asks for only if every bed that's open to it is then full.
  claim result == steps
    or every at in 0..@beds.size { is_full(@taken, @stretches, at, @beds[at], tenant) }

  // A stretch is whole feet, so it may have a short step to spare.
  claim @steps_of(tenant) >= old @steps_of(tenant) + result
  claim if tenant.step >= 12 { @steps_of(tenant) == old @steps_of(tenant) + result }

  in_turn = filling_order(@beds)
  var placed = 0
  for turn, at in in_turn {
    invariant placed == steps
      or every bed in in_turn[..turn] { is_full(@taken, @stretches, bed, @beds[bed], tenant) }

    if @beds[at].is_tunnel != tenant.is_in_tunnel or tenant.days.from < @beds[at].free_from {
      continue
    }

    start =
      max(first_free_foot(@taken, at, tenant.days), first_free_foot(@stretches, at, tenant.days))
    given = min(steps - placed, (@beds[at].feet - start) * 12 / tenant.step)
    if given <= 0 { continue }
    end = start + (given * tenant.step).ceil_div(12)
    @stretches.push(Stretch { bed: at, start, end, tenant })
    placed += given
  }

  placed
}

// Whether this is the earlier layout, with more stretches only for these sowings.
pub spec fn Layout.adds_to(self, earlier: Layout, tenants: [Tenant]) -> Bool {
  @beds == earlier.beds
    and @taken == earlier.taken
    and earlier.stretches.is_prefix_of(@stretches)
    and every at in earlier.stretches.size..@stretches.size { tenants.has(@stretches[at].tenant) }
}

pub proof fn no_ground_is_lost(earlier: Layout, later: Layout, tenant: Tenant) {
  require earlier.stretches.is_prefix_of(later.stretches)
  claim later.steps_of(tenant) >= earlier.steps_of(tenant) >= 0
}

pub spec fn Layout.steps_of(self, tenant: Tenant) -> Int {
  @stretches.sum(stretch => if stretch.tenant == tenant {
    (stretch.end - stretch.start) * 12 / tenant.step
  } else {
    0
  })
}

// The fewest steps, from `wanted` up, that each of these sowings could be given, or else the most.
pub fn Layout.room_for(self, tenants: [Tenant], wanted: Size) -> Int {
  claim never panics
  claim terminates
  claim result >= 0 and @has_room(tenants, result)
  claim result >= wanted or @lacks_room(tenants, result + 1)

  if @has_room(tenants, wanted) { return wanted }

  var enough = 0, too_much = wanted
  while enough + 1 < too_much {
    invariant not @has_room(tenants, too_much)

    middle = enough + (too_much - enough) / 2
    if @has_room(tenants, middle) { enough = middle } else { too_much = middle }
  }

  // Where sowings take turns in the beds, a longer length may fit though a shorter one doesn't. So
  // each is tried, for as long as the sowings that stand beside the first still have room.
  first_turn = tenants.filter(tenant => tenants[0].days.has(tenant.days.from))
  if first_turn.size == tenants.size { return enough }

  whole_farm = @beds.sum(bed => Int(bed.feet)) * 12 / tenants[0].step
  for longer in too_much + 1..max(wanted, whole_farm) + 1 {
    invariant enough + 1 == longer or not @has_room(tenants, enough + 1)

    if @has_room(tenants, longer) {
      enough = longer
      if enough >= wanted { break }
    } else if not @has_room(first_turn, longer) {
      break
    }
  }

  enough
}

pub spec fn Layout.lacks_room(self, tenants: [Tenant], steps: Int) -> Bool {
  opaque

  0 < steps <= Int.max_value() and @planted(tenants, steps) is none
}

pub fn Layout.has_room(self, tenants: [Tenant], steps: Int) -> Bool {
  require steps >= 0
  claim never panics

  steps == 0 or @planted(tenants, steps) is not none
}

// The layout once each of these sowings has been given `steps`, if there's room for that.
pub fn Layout.planted(self, tenants: [Tenant], steps: Int) -> Layout? {
  require steps >= 0
  claim never panics
  claim if steps == 0 { result is not none }
  claim if result is some(after) { after.adds_to(self, tenants) }
  claim if result is some(after) {
    every tenant in tenants { after.steps_of(tenant) >= steps }
  }

  var after = copy self
  for tenant in tenants {
    spec before = after
    if after.place(tenant, steps) < steps { return none }
    prove every other in tenants { after.steps_of(other) >= before.steps_of(other) >= 0 } by {
      no_ground_is_lost(before, after, other)
    }
  }

  after
}

pub fn Layout.feet_given_to(self, flower: Str) -> Int {
  claim never panics

  var feet = 0
  for at, stretch in @stretches {
    invariant 0 <= feet <= at * 1000

    if stretch.tenant.flower == flower { feet += stretch.feet() }
  }

  feet
}

// How far along a bed the crops of this wedding and the earlier ones reach.
pub fn Layout.feet_used(self, bed: Size) -> Int {
  (@taken + @stretches).filter(stretch => stretch.bed == bed).map(stretch => stretch.end).max()
    else 0
}
