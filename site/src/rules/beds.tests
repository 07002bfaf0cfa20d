import random { Rng }

fn small_farm() -> Layout {
  Layout([
    Bed { name: "Near", feet: 10, free_from: 0 },
    Bed { name: "Garlic", feet: 20, free_from: 50 },
    Bed { name: "Tunnel", feet: 5, free_from: 0, is_tunnel: true },
  ])
}

fn staying(from: Day, until: Day, is_in_tunnel: Bool = false) -> Tenant {
  Tenant { flower: "zinnia", sowing: 0, days: Stay { from, until }, is_in_tunnel, step: 12 }
}

fn ground_in(layout: Layout) -> List<Text> {
  layout.stretches.map(it => "{layout.beds[it.bed].name} {it.start}-{it.end}")
}

test "a sowing starts in the last bed to have come free, and runs on into the next" {
  var layout = small_farm()
  expect layout.room_for([staying(49, 90)], 14) == 10
  expect layout.allot(staying(50, 90), 24) == 24
  expect ground_in(layout) == ["Garlic 0-20", "Near 0-4"]
}

test "ground is used again once it's cleared, and not a day before" {
  var layout = small_farm()
  _ = layout.allot(staying(0, 20), 4)
  _ = layout.allot(staying(20, 40), 3)
  _ = layout.allot(staying(19, 40), 3)
  expect ground_in(layout) == ["Near 0-4", "Near 0-3", "Near 4-7"]
  expect layout.feet_used(0) == 7 and layout.feet_used(1) == 0
}

test "the tunnel is only for the crops that are meant for it" {
  expect small_farm().room_for([staying(60, 90, is_in_tunnel: true)], 99) == 5
  expect small_farm().room_for([staying(60, 90)], 99) == 30
}

test "sowings share what room there is equally" {
  sowings = [staying(60, 90), staying(65, 95), staying(70, 99), staying(75, 99)]
  expect small_farm().room_for(sowings, 99) == 7
  expect small_farm().room_for(sowings, 6) == 6
}

test "what's left over takes each empty run from the beds' heads, and no place is split" {
  var layout = small_farm()
  for (until, feet) in [(60, 4), (99, 2), (60, 5), (99, 7), (99, 2), (60, 3), (99, 5)] {
    _ = layout.allot(staying(50, until), feet)
  }

  expect layout.allot(Tenant { ..staying(60, 90), step: 18 }, 9) == 8
  expect ground_in(layout)[7..] == ["Near 8-10", "Garlic 0-3", "Garlic 6-11", "Near 0-3"]
}

// At four feet, the second sowing has the only ground that the third could. At five, the first runs
// on into Near, and the second goes in past it.
test "a longer length may fit though the sowings all stand together" {
  var layout = Layout([
    Bed { name: "Near", feet: 11, free_from: 0 },
    Bed { name: "Garlic", feet: 4, free_from: 5 },
  ])
  for (from, until, feet) in [(0, 15, 5), (75, 99, 4), (80, 99, 5), (75, 99, 6)] {
    _ = layout.allot(staying(from, until), feet)
  }

  sowings = [staying(10, 60), staying(20, 70), staying(30, 80)]
  expect [3, 4, 9].map(wanted => layout.room_for(sowings, wanted)) == [3, 5, 5]
}

fn any_tenant(edit rng: Rng, step: Spacing) -> Tenant {
  from = rng.below(100)
  Tenant { ..staying(from, from + 1 + rng.below(50)), step }
}

// Three short beds, whose crops come and go. Half of those are an earlier wedding's.
fn patchy_farm(edit rng: Rng) -> Layout {
  beds = List.filled_by(3, _ => Bed {
    name: "Bed",
    feet: 1 + rng.below(30),
    free_from: rng.below(3) * 20,
  })

  var earlier = Layout(beds), layout = Layout(beds)
  for _ in 0..8 { _ = earlier.allot(any_tenant(edit rng, 12), rng.below(12)) }
  layout.keep_clear_of(earlier)
  for _ in 0..rng.below(8) { _ = layout.allot(any_tenant(edit rng, 12), rng.below(12)) }
  layout
}

// Walks each open bed foot by foot, and day by day.
fn places_for(layout: Layout, tenant: Tenant) -> Int {
  stay = List.filled_by(200, day => day).filter(day => tenant.days.has(day))
  var count = 0
  for at, bed in layout.beds {
    if tenant.days.from < bed.free_from { continue }
    var run = 0
    for foot in 0..=bed.feet {
      is_empty = foot < bed.feet and not (layout.taken + layout.stretches).any(it => {
        it.bed == at and it.start <= foot < it.end and stay.any(day => it.tenant.days.has(day))
      })

      if is_empty { run += 1 } else { (count, run) = (count + run * 12 / tenant.step, 0) }
    }
  }

  count
}

test "a sowing gets all that it asks for, or else every place that's empty for its whole stay" (
  seed: u32,
  step: Spacing,
  steps: u8,
) {
  var rng = random.new(seed), layout = patchy_farm(edit rng)
  tenant = any_tenant(edit rng, step)
  due = min(Int(steps), places_for(layout, tenant))
  expect layout.allot(tenant, steps) == due
}

test "sowings get the first length that fits from the one that's wanted, or else the longest" (
  seed: u32,
) {
  var rng = random.new(seed)
  for _ in 0..20 {
    layout = patchy_farm(edit rng)
    (from, gap, days) = (rng.below(60), 1 + rng.below(20), 1 + rng.below(50))
    step: Spacing = [6, 12, 18, 30][rng.below(4)]
    sowings = List.filled_by(1 + rng.below(6), sowing => {
      Tenant { ..staying(from + sowing * gap, from + sowing * gap + days), sowing, step }
    })

    fitting = List.filled_by(181, steps => steps).filter(steps => layout.has_room(sowings, steps))
    wanted = rng.below(40)
    expect layout.room_for(sowings, wanted)
      == (fitting.first_where(steps => steps >= wanted) else fitting[fitting.size - 1])
  }
}
