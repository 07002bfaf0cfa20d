// The wedding is on day 102, so stems are cut on days 100 and 101.
fn sunflowers(openings: List<DayNumber>, frost: Day = 200, days: Int = 10) -> Harvest {
  Harvest {
    bloom: Bloom {
      openings,
      days,
      frost,
      swing: 7,
      cutting: Span { from: 100, until: 102 },
      days_rooted: 59,
    },
    plants: 100,
    stems_per_hundred_plants: 100,
    loss_percent: 20,
  }
}

fn by_pace(harvest: Harvest) -> List<Int> { Pace.all.map(pace => harvest.stems_in(pace)) }

test "one sowing is over too soon in an early season, and opens too late in a late one" {
  harvest = sunflowers([96])
  expect by_pace(harvest) == [0, 16, 0]
  expect harvest.bloom.gaps() == [:early, :late]
  expect harvest.sure_stems() == 0 and harvest.plants_for(40) == 0
}

test "the leanest season sets what's sure" {
  harvest = sunflowers([94, 101])
  expect by_pace(harvest) == [16, 24, 8]
  expect harvest.sure_stems() == 8
  expect harvest.plants_for(40) == 500 and harvest.plants_for(41) == 513
}

test "an early season brings an early frost" {
  expect by_pace(sunflowers([89, 96, 103], frost: 108)) == [8, 16, 16]
  expect by_pace(sunflowers([89, 96, 103], frost: 107)) == [0, 16, 16]
}

test "sowings are sized for a lean year that lies between the three seasons" {
  harvest = sunflowers([85, 92, 99, 106])
  expect by_pace(harvest) == [32, 32, 32]
  expect harvest.sure_stems() == 16 and harvest.plants_for(32) == 200
}

test "a year between the three seasons with nothing in bloom is a gap" {
  harvest = sunflowers([93, 100, 107], days: 2)
  expect by_pace(harvest) == [80, 80, 80] and harvest.bloom.gaps() == []
  expect harvest.stems_at(harvest.bloom.leanest_shift()) == 0 and harvest.bloom.has_gap()
  expect harvest.sure_stems() == 0 and harvest.plants_for(80) == 0
}
