// The beds, and which crop has each stretch of them.
import ./days { Day, FarmDay, Span, short }
import ./flowers { FlowerId, Spacing }
import ./questions { Feet }

part proofs/beds

pub data Bed { name: Text, feet: Feet, free_from: FarmDay, is_tunnel: Bool = false }

// The days from planting until the ground is cleared. A perennial's never is.
pub data Stay { from: Day, until: Day? } where until is not some(cleared) or from < cleared

fn Stay.is_over_by(self, day: Day) -> Bool { @until is some(cleared) and cleared <= day }

pub fn Stay.has(self, day: Day) -> Bool { @from <= day and not @is_over_by(day) }

pub fn Stay.in_words(self) -> Text {
  until = @until else return "goes in on {short(@from)} and stays"
  Span { from: @from, until }.in_words()
}

// One sowing's need for ground, which it takes in whole steps of `step` inches.
pub data Tenant { flower: FlowerId, sowing: Int, days: Stay, is_in_tunnel: Bool, step: Spacing }

// `bed` is a position in the layout's beds, and `start` and `end` are feet from that bed's head.
pub data Stretch { bed: Size, start: Int, end: Int, tenant: Tenant }

pub fn Stretch.feet(self) -> Int { @end - @start }

// `stretches` are one wedding's, and `taken` are those of the weddings that were booked before it.
pub type Layout {
  pub readonly beds: List<Bed>,
  pub readonly taken: List<Stretch>,
  pub readonly stretches: List<Stretch>,
}
  claim every stretch in @stretches {
    every earlier in @taken { are_apart(earlier, stretch) }
  }
  claim every stretch in @taken { is_within_a_bed(stretch) }
  claim every later in 0..@stretches.size {
    every earlier in 0..later { are_apart(@stretches[earlier], @stretches[later]) }
  }
  // Nothing runs off the end of its bed, or goes in before the bed's last crop is out.
  claim every stretch in @stretches {
    stretch.bed < @beds.size and fits(stretch, @beds[stretch.bed])
  }

pub fn Layout.new(take beds: List<Bed>) -> Layout { Layout { beds, taken: [], stretches: [] } }

// Sets aside an earlier wedding's ground, before this one has any.
pub fn Layout.keep_clear_of(edit self, earlier: Layout) {
  proved require @stretches.is_empty()

  @taken.extend(earlier.stretches)
}

fn is_in_the_way(stretch: Stretch, bed: Size, days: Stay) -> Bool {
  stretch.bed == bed
    and not days.is_over_by(stretch.tenant.days.from)
    and not stretch.tenant.days.is_over_by(days.from)
}

// Some feet of one bed, counted from its head.
data Run { start: Int, end: Int } where 0 <= start < end <= 1000

fn Run.steps(self, step: Spacing) -> Int { (@end - @start) * 12 / step }

// What's left of a bed's runs once a crop has this stretch of it.
fn runs_around(runs: [Run], crop: Stretch) -> List<Run> {
  claim never panics
  claim every piece in result {
    (piece.end <= crop.start or crop.end <= piece.start) and is_within(runs, piece.start, piece.end)
  }

  claim every run in runs {
    (if run.start < crop.start { is_within(result, run.start, min(run.end, crop.start)) })
      and if crop.end < run.end { is_within(result, max(run.start, crop.end), run.end) }
  }

  var left = List<Run>()
  for run in runs {
    if run.start < crop.start {
      left.push(Run { start: run.start, end: min(run.end, crop.start) })
    }

    if crop.end < run.end {
      left.push(Run { start: max(run.start, crop.end), end: run.end })
    }
  }

  left
}

// Each bed's runs that are empty for a sowing's whole stay, from its head.
fn Layout.empty_runs(self, tenant: Tenant) -> List<List<Run>> {
  claim never panics
  claim @has_runs(result, tenant)

  var runs = @beds.map(bed => List.filled(1, Run { start: 0, end: bed.feet }))
  crops = @taken + @stretches
  for done, crop in crops {
    invariant every at, bed in @beds { are_its_runs(runs[at], crops[..done], at, bed, tenant) }

    if crop.bed < runs.size and is_in_the_way(crop, crop.bed, tenant.days) {
      runs[crop.bed] = runs_around(runs[crop.bed], crop)
    }
  }

  runs
}

// Beds that come free late are filled first, to save the others for crops that need them sooner.
fn Layout.open_beds(self, tenant: Tenant) -> List<Int> {
  claim never panics
  claim every at in result { 0 <= at < @beds.size and @beds[at].is_open_to(tenant) }
  claim every at, bed in @beds { result.has(at) or not bed.is_open_to(tenant) }

  List
    .filled_by(@beds.size, at => at)
    .filter(at => @beds[at].is_open_to(tenant))
    .sorted_by(at => -@beds[at].free_from)
}

// Gives a sowing up to `steps`, and returns how many it got. It runs on from one bed into the next,
// past the last crop that's in its way. What's left over takes the empty runs nearer their heads.
pub fn Layout.allot(edit self, tenant: Tenant, steps: Int) -> Int {
  require steps >= 0
  claim never panics
  claim 0 <= result <= steps
  claim @gives(old self, tenant, result)

  // It gets less than it asks for only if every bed that's open to it is then full.
  claim result == steps
    or every at in 0..@beds.size { is_full(@taken + @stretches, at, @beds[at], tenant) }

  in_order = @open_beds(tenant)
  var runs = @empty_runs(tenant), allotted = 0

  // The run that's past a bed's last crop is the one that reaches its end.
  for at in in_order {
    if runs[at].last() is some(run) and run.end == @beds[at].feet {
      allotted += @fill(edit runs, at, copy run, tenant, steps - allotted)
    }
  }

  for done, at in in_order {
    invariant allotted == steps
      or every bed in in_order[..done] { runs[bed].all(it => it.steps(tenant.step) == 0) }

    while allotted < steps and runs[at].first_where(it => it.steps(tenant.step) > 0) is some(run) {
      invariant allotted == steps
        or every bed in in_order[..done] { runs[bed].all(it => it.steps(tenant.step) == 0) }

      allotted += @fill(edit runs, at, copy run, tenant, steps - allotted)
    }
  }

  allotted
}

fn Bed.is_open_to(self, tenant: Tenant) -> Bool {
  @is_tunnel == tenant.is_in_tunnel and @free_from <= tenant.days.from
}

// Gives a sowing up to `steps` from the head of one of its empty runs, as one stretch.
fn Layout.fill(
  edit self,
  edit runs: List<List<Run>>,
  at: Size,
  run: Run,
  tenant: Tenant,
  steps: Int,
) -> Int {
  proved require steps >= 0 and at < @beds.size and @beds[at].is_open_to(tenant)
  proved require @has_runs(runs, tenant) and runs[at].has(run)
  claim never panics
  claim result == min(steps, run.steps(tenant.step)) and @gives(old self, tenant, result)
  claim @has_runs(runs, tenant)
  claim every other in 0..runs.size { other == at or runs[other] == (old runs)[other] }

  given = min(steps, run.steps(tenant.step))
  if given == 0 { return 0 }
  end = run.start + (given * tenant.step).ceil_div(12)
  stretch = Stretch { bed: at, start: run.start, end, tenant }
  runs[at] = runs_around(runs[at], stretch)
  @stretches.push(stretch)
  given
}

// The fewest steps, from `wanted` up, that each of these sowings could be given, or else the most.
pub fn Layout.room_for(self, tenants: [Tenant], wanted: Size) -> Int {
  claim never panics
  claim terminates
  claim result >= 0 and @has_room(tenants, result)
  claim result >= wanted or @lacks_room(tenants, result + 1)

  if @has_room(tenants, wanted) { return wanted }

  var enough = 0, too_much = wanted
  while enough + 1 < too_much {
    invariant not @has_room(tenants, too_much)

    middle = enough + (too_much - enough) / 2
    if @has_room(tenants, middle) { enough = middle } else { too_much = middle }
  }

  // A longer length may fit though a shorter one doesn't, since it can send a sowing to other
  // ground, and out of a later one's way. So each that the ground could hold is tried.
  most = @most_steps_for(tenants)
  for longer in too_much + 1..=max(wanted, most) {
    invariant enough + 1 == longer or not @has_room(tenants, enough + 1)

    if @has_room(tenants, longer) {
      enough = longer
      if enough >= wanted { break }
    } else if longer > most {
      break
    }
  }

  enough
}

// No more than this could be given to each of these sowings, which go in and come out in
// turn. Any that stand together have to share the ground that's empty on the days that they do.
fn Layout.most_steps_for(self, tenants: [Tenant]) -> Int {
  claim never panics
  claim terminates

  var shares = List<Int>()
  for first, tenant in tenants {
    for last in first..tenants.size {
      from = tenants[last].days.from
      if not tenant.days.has(from) { break }
      together = Tenant { ..tenant, days: Stay { from, until: tenant.days.until } }
      shares.push(@empty_steps(together) / (last - first + 1))
    }
  }

  shares.min() else 0
}

fn Layout.empty_steps(self, tenant: Tenant) -> Int {
  claim never panics

  runs = @empty_runs(tenant)
  @open_beds(tenant).flat_map(at => runs[at]).sum(run => run.steps(tenant.step))
}

pub fn Layout.has_room(self, tenants: [Tenant], steps: Int) -> Bool {
  require steps >= 0
  claim never panics

  steps == 0 or @planted(tenants, steps) is not none
}

// The layout once each of these sowings has been given `steps`, if there's room for that.
pub fn Layout.planted(self, tenants: [Tenant], steps: Int) -> Layout? {
  require steps >= 0
  claim never panics
  claim if steps == 0 { result is not none }
  claim if result is some(after) { after.adds_to(self, tenants) }
  claim if result is some(after) {
    every tenant in tenants { after.steps_of(tenant) >= steps }
  }

  var after = copy self
  for tenant in tenants {
    spec before = after
    if after.allot(tenant, steps) < steps { return none }
    prove every other in tenants { after.steps_of(other) >= before.steps_of(other) >= 0 } by {
      no_ground_is_lost(before, after, other)
    }
  }

  after
}

pub fn Layout.feet_given_to(self, flower: Str) -> Int {
  claim never panics

  var feet = 0
  for at, stretch in @stretches {
    invariant 0 <= feet <= at * 1000

    if stretch.tenant.flower == flower { feet += stretch.feet() }
  }

  feet
}

// How far along a bed the crops of this wedding and the earlier ones reach.
pub fn Layout.feet_used(self, bed: Size) -> Int {
  (@taken + @stretches).filter(stretch => stretch.bed == bed).map(stretch => stretch.end).max()
    else 0
}
