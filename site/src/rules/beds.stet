// The beds, and which crop has each stretch of them.
import ./days { Day, FarmDay, Span, short }
import ./flowers { FlowerId, Spacing }
import ./questions { Feet }

pub data Bed { name: Text, feet: Feet, free_from: FarmDay, is_tunnel: Bool = false }

// The days from planting until the ground is cleared. A perennial's never is.
pub data Stay { from: Day, until: Day? } where until is not some(cleared) or from < cleared

fn Stay.is_over_by(self, day: Day) -> Bool { @until is some(cleared) and cleared <= day }

pub fn Stay.has(self, day: Day) -> Bool { @from <= day and not @is_over_by(day) }

pub fn Stay.in_words(self) -> Text {
  until = @until else return "goes in on {short(@from)} and stays"
  Span { from: @from, until }.in_words()
}

// One sowing's need for ground, which it takes in whole steps of `step` inches.
pub data Tenant { flower: FlowerId, sowing: Int, days: Stay, is_in_tunnel: Bool, step: Spacing }

// `bed` is a position in the layout's beds, and `start` and `end` are feet from that bed's head.
pub data Stretch { bed: Size, start: Int, end: Int, tenant: Tenant }

pub fn Stretch.feet(self) -> Int { @end - @start }

spec fn holds(stretch: Stretch, bed: Int, foot: Int, day: Day) -> Bool {
  days = stretch.tenant.days
  is_cleared = days.until is some(until) and until <= day
  stretch.bed == bed and stretch.start <= foot < stretch.end and days.from <= day and not is_cleared
}

spec fn are_apart(a: Stretch, b: Stretch) -> Bool {
  a.bed != b.bed
    or a.end <= b.start
    or b.end <= a.start
    or a.tenant.days.is_over_by(b.tenant.days.from)
    or b.tenant.days.is_over_by(a.tenant.days.from)
}

spec fn fits(stretch: Stretch, bed: Bed) -> Bool {
  0 <= stretch.start < stretch.end <= bed.feet
    and bed.free_from <= stretch.tenant.days.from
    and bed.is_tunnel == stretch.tenant.is_in_tunnel
}

spec fn is_within_a_bed(stretch: Stretch) -> Bool { 0 <= stretch.start < stretch.end <= 1000 }

// `stretches` are one wedding's, and `taken` are those of the weddings that were booked before it.
pub type Layout {
  pub readonly beds: List<Bed>,
  pub readonly taken: List<Stretch>,
  pub readonly stretches: List<Stretch>,
}
  claim every stretch in @stretches {
    every earlier in @taken { are_apart(earlier, stretch) }
  }
  claim every stretch in @taken { is_within_a_bed(stretch) }
  claim every later in 0..@stretches.size {
    every earlier in 0..later { are_apart(@stretches[earlier], @stretches[later]) }
  }
  // Nothing runs off the end of its bed, or goes in before the bed's last crop is out.
  claim every stretch in @stretches {
    stretch.bed < @beds.size and fits(stretch, @beds[stretch.bed])
  }

pub proof fn no_foot_holds_two_crops(
  layout: Layout,
  first: Size,
  second: Size,
  bed: Int,
  foot: Int,
  day: Day,
) {
  require first < second < layout.stretches.size
  claim not (holds(layout.stretches[first], bed, foot, day)
    and holds(layout.stretches[second], bed, foot, day))
}

pub fn Layout.new(take beds: List<Bed>) -> Layout { Layout { beds, taken: [], stretches: [] } }

// Sets aside an earlier wedding's ground, before this one has any.
pub fn Layout.keep_clear_of(edit self, earlier: Layout) {
  proved require @stretches.is_empty()

  @taken.extend(earlier.stretches)
}

fn is_in_the_way(stretch: Stretch, bed: Size, days: Stay) -> Bool {
  stretch.bed == bed
    and not days.is_over_by(stretch.tenant.days.from)
    and not stretch.tenant.days.is_over_by(days.from)
}

// Whether a crop stands in any of the feet that a step from `foot` would take, during its stay. It
// doesn't call `is_in_the_way`, so that a slip there can't change it too.
spec fn is_blocked(stretches: [Stretch], bed: Size, foot: Int, tenant: Tenant) -> Bool {
  any stretch in stretches {
    day = max(tenant.days.from, stretch.tenant.days.from)
    stretch.bed == bed
      and (if tenant.days.until is some(cleared) { day < cleared })
      and (if stretch.tenant.days.until is some(cleared) { day < cleared })
      and foot < stretch.end
      and (stretch.start - foot) * 12 < tenant.step
  }
}

// Whether a bed is closed to a sowing, or hasn't one step anywhere that's empty for its whole stay.
spec fn is_full(crops: [Stretch], at: Size, bed: Bed, tenant: Tenant) -> Bool {
  bed.is_tunnel != tenant.is_in_tunnel
    or tenant.days.from < bed.free_from
    or every foot in 0..bed.feet {
      (bed.feet - foot) * 12 < tenant.step or is_blocked(crops, at, foot, tenant)
    }
}

// Some feet of one bed, counted from its head.
data Run { start: Int, end: Int } where 0 <= start < end <= 1000

fn Run.steps(self, step: Spacing) -> Int { (@end - @start) * 12 / step }

// Whether these are a bed's empty runs, given the crops that are in it. None has a crop that's in
// the sowing's way, and every step that has none is in one of them.
spec fn are_its_runs(runs: [Run], crops: [Stretch], at: Size, bed: Bed, tenant: Tenant) -> Bool {
  are_empty = every run in runs {
    run.end <= bed.feet and every crop in crops {
      if is_in_the_way(crop, at, tenant.days) { crop.end <= run.start or run.end <= crop.start }
    }
  }

  are_empty and every foot in 0..bed.feet {
    (bed.feet - foot) * 12 < tenant.step
      or is_blocked(crops, at, foot, tenant)
      or any run in runs { run.start <= foot and (run.end - foot) * 12 >= tenant.step }
  }
}

spec fn is_within(runs: [Run], start: Int, end: Int) -> Bool {
  any run in runs { run.start <= start and end <= run.end }
}

// What's left of a bed's runs once a crop has this stretch of it.
fn runs_around(runs: [Run], crop: Stretch) -> List<Run> {
  claim never panics
  claim every piece in result {
    (piece.end <= crop.start or crop.end <= piece.start) and is_within(runs, piece.start, piece.end)
  }

  claim every run in runs {
    (if run.start < crop.start { is_within(result, run.start, min(run.end, crop.start)) })
      and if crop.end < run.end { is_within(result, max(run.start, crop.end), run.end) }
  }

  var left = List<Run>()
  for run in runs {
    if run.start < crop.start {
      left.push(Run { start: run.start, end: min(run.end, crop.start) })
    }

    if crop.end < run.end {
      left.push(Run { start: max(run.start, crop.end), end: run.end })
    }
  }

  left
}

// Each bed's runs that are empty for a sowing's whole stay, from its head.
fn Layout.empty_runs(self, tenant: Tenant) -> List<List<Run>> {
  claim never panics
  claim @has_runs(result, tenant)

  var runs = @beds.map(bed => List.filled(1, Run { start: 0, end: bed.feet }))
  crops = @taken + @stretches
  for done, crop in crops {
    invariant every at, bed in @beds { are_its_runs(runs[at], crops[..done], at, bed, tenant) }

    if crop.bed < runs.size and is_in_the_way(crop, crop.bed, tenant.days) {
      runs[crop.bed] = runs_around(runs[crop.bed], crop)
    }
  }

  runs
}

// Beds that come free late are filled first, to save the others for crops that need them sooner.
fn Layout.open_beds(self, tenant: Tenant) -> List<Int> {
  claim never panics
  claim every at in result { 0 <= at < @beds.size and @beds[at].is_open_to(tenant) }
  claim every at, bed in @beds { result.has(at) or not bed.is_open_to(tenant) }

  List
    .filled_by(@beds.size, at => at)
    .filter(at => @beds[at].is_open_to(tenant))
    .sorted_by(at => -@beds[at].free_from)
}

// Gives a sowing up to `steps`, and returns how many it got. It runs on from one bed into the next,
// past the last crop that's in its way. What's left over takes the empty runs nearer their heads.
pub fn Layout.allot(edit self, tenant: Tenant, steps: Int) -> Int {
  require steps >= 0
  claim never panics
  claim 0 <= result <= steps
  claim @gives(old self, tenant, result)

  // It gets less than it asks for only if every bed that's open to it is then full.
  claim result == steps
    or every at in 0..@beds.size { is_full(@taken + @stretches, at, @beds[at], tenant) }

  in_order = @open_beds(tenant)
  var runs = @empty_runs(tenant), allotted = 0

  // The run that's past a bed's last crop is the one that reaches its end.
  for at in in_order {
    if runs[at].last() is some(run) and run.end == @beds[at].feet {
      allotted += @fill(edit runs, at, copy run, tenant, steps - allotted)
    }
  }

  for done, at in in_order {
    invariant allotted == steps
      or every bed in in_order[..done] { runs[bed].all(it => it.steps(tenant.step) == 0) }

    while allotted < steps and runs[at].first_where(it => it.steps(tenant.step) > 0) is some(run) {
      invariant allotted == steps
        or every bed in in_order[..done] { runs[bed].all(it => it.steps(tenant.step) == 0) }

      allotted += @fill(edit runs, at, copy run, tenant, steps - allotted)
    }
  }

  allotted
}

fn Bed.is_open_to(self, tenant: Tenant) -> Bool {
  @is_tunnel == tenant.is_in_tunnel and @free_from <= tenant.days.from
}

// Gives a sowing up to `steps` from the head of one of its empty runs, as one stretch.
fn Layout.fill(
  edit self,
  edit runs: List<List<Run>>,
  at: Size,
  run: Run,
  tenant: Tenant,
  steps: Int,
) -> Int {
  proved require steps >= 0 and at < @beds.size and @beds[at].is_open_to(tenant)
  proved require @has_runs(runs, tenant) and runs[at].has(run)
  claim never panics
  claim result == min(steps, run.steps(tenant.step)) and @gives(old self, tenant, result)
  claim @has_runs(runs, tenant)
  claim every other in 0..runs.size { other == at or runs[other] == (old runs)[other] }

  given = min(steps, run.steps(tenant.step))
  if given == 0 { return 0 }
  end = run.start + (given * tenant.step).ceil_div(12)
  stretch = Stretch { bed: at, start: run.start, end, tenant }
  runs[at] = runs_around(runs[at], stretch)
  @stretches.push(stretch)
  given
}

spec fn Layout.has_runs(self, runs: [List<Run>], tenant: Tenant) -> Bool {
  runs.size == @beds.size
    and every at, bed in @beds { are_its_runs(runs[at], @taken + @stretches, at, bed, tenant) }
}

// Whether this is the earlier layout, with this many more steps for one sowing. A stretch is whole
// feet, so it may have a short step to spare.
spec fn Layout.gives(self, earlier: Layout, tenant: Tenant, steps: Int) -> Bool {
  @adds_to(earlier, [tenant])
    and @steps_of(tenant) >= earlier.steps_of(tenant) + steps
    and if tenant.step >= 12 { @steps_of(tenant) == earlier.steps_of(tenant) + steps }
}

// Whether this is the earlier layout, with more stretches only for these sowings.
pub spec fn Layout.adds_to(self, earlier: Layout, tenants: [Tenant]) -> Bool {
  @beds == earlier.beds
    and @taken == earlier.taken
    and earlier.stretches.is_prefix_of(@stretches)
    and every at in earlier.stretches.size..@stretches.size { tenants.has(@stretches[at].tenant) }
}

pub proof fn no_ground_is_lost(earlier: Layout, later: Layout, tenant: Tenant) {
  require earlier.stretches.is_prefix_of(later.stretches)
  claim later.steps_of(tenant) >= earlier.steps_of(tenant) >= 0
}

pub spec fn Layout.steps_of(self, tenant: Tenant) -> Int {
  @stretches.sum(stretch => if stretch.tenant == tenant {
    (stretch.end - stretch.start) * 12 / tenant.step
  } else {
    0
  })
}

// The fewest steps, from `wanted` up, that each of these sowings could be given, or else the most.
pub fn Layout.room_for(self, tenants: [Tenant], wanted: Size) -> Int {
  claim never panics
  claim terminates
  claim result >= 0 and @has_room(tenants, result)
  claim result >= wanted or @lacks_room(tenants, result + 1)

  if @has_room(tenants, wanted) { return wanted }

  var enough = 0, too_much = wanted
  while enough + 1 < too_much {
    invariant not @has_room(tenants, too_much)

    middle = enough + (too_much - enough) / 2
    if @has_room(tenants, middle) { enough = middle } else { too_much = middle }
  }

  // A longer length may fit though a shorter one doesn't, since it can send a sowing to other
  // ground, and out of a later one's way. So each that the ground could hold is tried.
  most = @most_steps_for(tenants)
  for longer in too_much + 1..=max(wanted, most) {
    invariant enough + 1 == longer or not @has_room(tenants, enough + 1)

    if @has_room(tenants, longer) {
      enough = longer
      if enough >= wanted { break }
    } else if longer > most {
      break
    }
  }

  enough
}

// No more than this could be given to each of these sowings, which go in and come out in
// turn. Any that stand together have to share the ground that's empty on the days that they do.
fn Layout.most_steps_for(self, tenants: [Tenant]) -> Int {
  claim never panics
  claim terminates

  var shares = List<Int>()
  for first, tenant in tenants {
    for last in first..tenants.size {
      from = tenants[last].days.from
      if not tenant.days.has(from) { break }
      together = Tenant { ..tenant, days: Stay { from, until: tenant.days.until } }
      shares.push(@empty_steps(together) / (last - first + 1))
    }
  }

  shares.min() else 0
}

fn Layout.empty_steps(self, tenant: Tenant) -> Int {
  claim never panics

  runs = @empty_runs(tenant)
  @open_beds(tenant).flat_map(at => runs[at]).sum(run => run.steps(tenant.step))
}

pub spec fn Layout.lacks_room(self, tenants: [Tenant], steps: Int) -> Bool {
  opaque

  0 < steps <= Int.max_value() and @planted(tenants, steps) is none
}

pub fn Layout.has_room(self, tenants: [Tenant], steps: Int) -> Bool {
  require steps >= 0
  claim never panics

  steps == 0 or @planted(tenants, steps) is not none
}

// The layout once each of these sowings has been given `steps`, if there's room for that.
pub fn Layout.planted(self, tenants: [Tenant], steps: Int) -> Layout? {
  require steps >= 0
  claim never panics
  claim if steps == 0 { result is not none }
  claim if result is some(after) { after.adds_to(self, tenants) }
  claim if result is some(after) {
    every tenant in tenants { after.steps_of(tenant) >= steps }
  }

  var after = copy self
  for tenant in tenants {
    spec before = after
    if after.allot(tenant, steps) < steps { return none }
    prove every other in tenants { after.steps_of(other) >= before.steps_of(other) >= 0 } by {
      no_ground_is_lost(before, after, other)
    }
  }

  after
}

pub fn Layout.feet_given_to(self, flower: Str) -> Int {
  claim never panics

  var feet = 0
  for at, stretch in @stretches {
    invariant 0 <= feet <= at * 1000

    if stretch.tenant.flower == flower { feet += stretch.feet() }
  }

  feet
}

// How far along a bed the crops of this wedding and the earlier ones reach.
pub fn Layout.feet_used(self, bed: Size) -> Int {
  (@taken + @stretches).filter(stretch => stretch.bed == bed).map(stretch => stretch.end).max()
    else 0
}
