// What the claims in beds.stet mean, and what else is proved of it.
part of beds

spec fn holds(stretch: Stretch, bed: Int, foot: Int, day: Day) -> Bool {
  days = stretch.tenant.days
  is_cleared = days.until is some(until) and until <= day
  stretch.bed == bed and stretch.start <= foot < stretch.end and days.from <= day and not is_cleared
}

spec fn are_apart(a: Stretch, b: Stretch) -> Bool {
  a.bed != b.bed
    or a.end <= b.start
    or b.end <= a.start
    or a.tenant.days.is_over_by(b.tenant.days.from)
    or b.tenant.days.is_over_by(a.tenant.days.from)
}

spec fn fits(stretch: Stretch, bed: Bed) -> Bool {
  0 <= stretch.start < stretch.end <= bed.feet
    and bed.free_from <= stretch.tenant.days.from
    and bed.is_tunnel == stretch.tenant.is_in_tunnel
}

spec fn is_within_a_bed(stretch: Stretch) -> Bool { 0 <= stretch.start < stretch.end <= 1000 }

pub proof fn no_foot_holds_two_crops(
  layout: Layout,
  first: Size,
  second: Size,
  bed: Int,
  foot: Int,
  day: Day,
) {
  require first < second < layout.stretches.size
  claim not (holds(layout.stretches[first], bed, foot, day)
    and holds(layout.stretches[second], bed, foot, day))
}

// Whether a crop stands in any of the feet that a step from `foot` would take, during its stay. It
// doesn't call `is_in_the_way`, so that a slip there can't change it too.
spec fn is_blocked(stretches: [Stretch], bed: Size, foot: Int, tenant: Tenant) -> Bool {
  any stretch in stretches {
    day = max(tenant.days.from, stretch.tenant.days.from)
    stretch.bed == bed
      and (if tenant.days.until is some(cleared) { day < cleared })
      and (if stretch.tenant.days.until is some(cleared) { day < cleared })
      and foot < stretch.end
      and (stretch.start - foot) * 12 < tenant.step
  }
}

// Whether a bed is closed to a sowing, or hasn't one step anywhere that's empty for its whole stay.
spec fn is_full(crops: [Stretch], at: Size, bed: Bed, tenant: Tenant) -> Bool {
  bed.is_tunnel != tenant.is_in_tunnel
    or tenant.days.from < bed.free_from
    or every foot in 0..bed.feet {
      (bed.feet - foot) * 12 < tenant.step or is_blocked(crops, at, foot, tenant)
    }
}

// Whether these are a bed's empty runs, given the crops that are in it. None has a crop that's in
// the sowing's way, and every step that has none is in one of them.
spec fn are_its_runs(runs: [Run], crops: [Stretch], at: Size, bed: Bed, tenant: Tenant) -> Bool {
  are_empty = every run in runs {
    run.end <= bed.feet and every crop in crops {
      if is_in_the_way(crop, at, tenant.days) { crop.end <= run.start or run.end <= crop.start }
    }
  }

  are_empty and every foot in 0..bed.feet {
    (bed.feet - foot) * 12 < tenant.step
      or is_blocked(crops, at, foot, tenant)
      or any run in runs { run.start <= foot and (run.end - foot) * 12 >= tenant.step }
  }
}

spec fn is_within(runs: [Run], start: Int, end: Int) -> Bool {
  any run in runs { run.start <= start and end <= run.end }
}

spec fn Layout.has_runs(self, runs: [List<Run>], tenant: Tenant) -> Bool {
  runs.size == @beds.size
    and every at, bed in @beds { are_its_runs(runs[at], @taken + @stretches, at, bed, tenant) }
}

// Whether this is the earlier layout, with this many more steps for one sowing. A stretch is whole
// feet, so it may have a short step to spare.
spec fn Layout.gives(self, earlier: Layout, tenant: Tenant, steps: Int) -> Bool {
  @adds_to(earlier, [tenant])
    and @steps_of(tenant) >= earlier.steps_of(tenant) + steps
    and if tenant.step >= 12 { @steps_of(tenant) == earlier.steps_of(tenant) + steps }
}

// Whether this is the earlier layout, with more stretches only for these sowings.
pub spec fn Layout.adds_to(self, earlier: Layout, tenants: [Tenant]) -> Bool {
  @beds == earlier.beds
    and @taken == earlier.taken
    and earlier.stretches.is_prefix_of(@stretches)
    and every at in earlier.stretches.size..@stretches.size { tenants.has(@stretches[at].tenant) }
}

pub spec fn Layout.steps_of(self, tenant: Tenant) -> Int {
  @stretches.sum(stretch => if stretch.tenant == tenant {
    (stretch.end - stretch.start) * 12 / tenant.step
  } else {
    0
  })
}

pub spec fn Layout.lacks_room(self, tenants: [Tenant], steps: Int) -> Bool {
  opaque

  0 < steps <= Int.max_value() and @planted(tenants, steps) is none
}

// The rest are lemmas, which only help the proofs.

pub proof fn no_ground_is_lost(earlier: Layout, later: Layout, tenant: Tenant) {
  require earlier.stretches.is_prefix_of(later.stretches)
  claim later.steps_of(tenant) >= earlier.steps_of(tenant) >= 0
}
