import ./beds { Bed }
import ./catalog { original_flower }
import ./days { day_of, short }
import ./flowers { Spacing, Stock }
import ./sample

const larkfield = Farm.of(sample.wedding(2027)) else panic("the sample has a farm")
const twice = Method { sowings: 2, sowing_gap: 10 }

fn one_bed(feet: Int, free_from: Day = always) -> Layout {
  Layout([Bed { name: "Bed", feet, free_from }])
}

fn feet_of(planting: Planting, layout: Layout) -> Int { layout.feet_given_to(planting.flower.id) }

// Two of a sunflower's ten days are cut and a fifth is lost, so each plant is worth 0.16 of a stem.
test "forty sunflowers take 250 plants in each sowing" {
  var layout = one_bed(100)
  planting = grow(edit layout, larkfield, original_flower("sunflower"), twice, 40)
  expect (
    planting.stems_toward(40),
    planting.harvest.plants,
    feet_of(planting, layout),
    planting.stock_per_sowing(),
  ) == (40, 250, 42, 278)
  expect layout.stretches.map(it => it.tenant.days.in_words())
    == ["Jul 9 to Sep 23", "Jul 19 to Oct 3"]
}

test "a short bed cuts the promise" {
  var layout = one_bed(21)
  planting = grow(edit layout, larkfield, original_flower("sunflower"), twice, 40)
  expect (feet_of(planting, layout), planting.harvest.plants, planting.stems_toward(40))
    == (20, 120, 19)
}

test "nothing is sown for a crop that has a gap" {
  var layout = one_bed(100)
  planting = grow(edit layout, larkfield, original_flower("sunflower"), Method {}, 40)
  expect planting.stems_toward(40) == 0
    and planting.sowings.is_empty()
    and layout.stretches.is_empty()
}

test "a crop waits for a bed if it can still bloom in time" {
  var layout = one_bed(100, free_from: day_of(2027, 7, 10))
  planting = grow(edit layout, larkfield, original_flower("zinnia"), Method {}, 40)
  expect planting.stems_toward(40) == 40 and short(planting.sowings[0].planted_out) == "Jul 10"
}

test "a new perennial keeps its ground after it has bloomed" {
  var layout = one_bed(20)
  expect grow(edit layout, larkfield, original_flower("sedum"), Method {}, 4).stems_toward(4) == 3
  next_year = Stay { from: day_of(2028, 5, 1), until: day_of(2028, 9, 1) }
  newcomer = Tenant { flower: "zinnia", sowing: 0, days: next_year, is_in_tunnel: false, step: 12 }
  expect layout.room_for([newcomer], 20) == 0
}

// It's over in time for a third sowing to have the first one's ground.
const quick_flower = Flower {
  ..original_flower("sunflower"),
  days_to_bloom: 20,
  days_in_bloom: 14,
  stems_per_plant: 10,
}

const thrice = Method { sowings: 3, sowing_gap: 21 }

fn two_short_beds() -> Layout {
  Layout(List.filled(2, Bed { name: "Bed", feet: 10, free_from: always }))
}

// Other crops keep the first of three sowings out of the second bed's first ten feet, and keep the
// third out of all the rest. If the first runs on into that bed, the second follows it, and leaves
// those feet to the third. So six feet fit, and so do ten, but nothing between.
fn awkward_beds() -> Layout {
  stays = unsized(larkfield, quick_flower, thrice, always).tenants().map(it => it.days)
  cleared = stays.map(stay => stay.until else panic("it's an annual"))
  var layout = Layout([
    Bed { name: "First", feet: 9, free_from: day_of(2027, 2, 1) },
    Bed { name: "Second", feet: 21, free_from: always },
  ])
  others = [
    (Stay { from: always, until: stays[1].from }, 10),
    (Stay { from: cleared[1], until: none }, 9),
    (Stay { from: cleared[2], until: none }, 10),
    (Stay { from: cleared[1], until: none }, 11),
  ]

  for (days, feet) in others {
    _ = layout.allot(
      Tenant { flower: "other", sowing: 0, days, is_in_tunnel: false, step: 12 },
      feet,
    )
  }

  layout
}

fn ground_of(layout: Layout) -> Text {
  own = layout.stretches.filter(it => it.tenant.flower == quick_flower.id)
  own.map(it => "{it.bed}: {it.start}-{it.end}").join(", ")
}

// Nine feet give as many corms that come up as ten do.
test "sowings keep a length that fits, if a shorter one wouldn't" {
  corms = Flower { ..quick_flower, stock: :corms, spacing: 12, germination: 15 }
  (beds, flower, expected, ground) = each(
    (awkward_beds(), corms, (4, 2), "0: 0-9, 1: 10-11, 1: 11-21, 1: 0-10"),
    (two_short_beds(), corms, (4, 2), "0: 0-9, 0: 9-10, 1: 0-8, 1: 8-10, 0: 0-7"),
    (two_short_beds(), Flower { ..quick_flower, spacing: 18 }, (12, 6), "0: 0-9, 1: 0-9, 0: 0-9"),
  )
  var layout = beds
  planting = grow(edit layout, larkfield, flower, thrice, 30)
  expect (planting.harvest.plants, planting.stems_toward(30)) == expected
    and ground_of(layout) == ground
}

// A foot holds 12 plants, and a plant is sure of four sevenths of a stem.
test "sowings get a longer length, if that fits where a shorter one doesn't" {
  (beds, wanted, expected) = each(
    (awkward_beds(), 55, (97, 55, 30)),
    (awkward_beds(), 75, (120, 68, 30)),
    (two_short_beds(), 55, (97, 55, 27)),
    (two_short_beds(), 75, (120, 68, 30)),
  )
  var layout = beds
  planting = grow(edit layout, larkfield, quick_flower, thrice, wanted)
  expect (planting.harvest.plants, planting.stems_toward(wanted), feet_of(planting, layout))
    == expected
}

test "every sowing gets ground for its plants, however two short beds are shared" {
  set_time_limit(2m)
  spacing: Spacing = each(6, 18, 30)
  flower = Flower {
    ..quick_flower,
    stock: each(Stock.seeds, Stock.corms),
    spacing,
    germination: 30,
  }

  method = Method { sowings: each(3, 5), sowing_gap: 21 }
  for feet in 1..=12 {
    for wanted in 1..=40 {
      var layout = Layout(List.filled(2, Bed { name: "Bed", feet, free_from: always }))
      planting = grow(edit layout, larkfield, flower, method, wanted)
      for sowing in 0..planting.sowings.size {
        ground = layout.stretches.filter(it => it.tenant.sowing == sowing).sum(it => it.feet())
        planted = if flower.stock == :seeds {
          planting.harvest.plants
        } else {
          planting.stock_per_sowing()
        }

        expect ground * 12 / spacing * (36 / spacing) >= planted
      }
    }
  }
}
