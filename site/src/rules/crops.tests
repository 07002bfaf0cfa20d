import ./beds { Bed }
import ./catalog { original_flower }
import ./days { day_of, short }
import ./farm { Patch }
import ./flowers { Spacing, Stock }
import ./sample

const larkfield = Farm.of(sample.wedding(2027)) else panic("the sample has a farm")
const twice = Method { sowings: 2, sowing_gap: 10 }

fn one_bed(feet: Int, free_from: Day = always) -> Layout {
  Layout([Bed { name: "Bed", feet, free_from }])
}

// Two of a sunflower's ten days are cut and a fifth is lost, so each plant is worth 0.16 of a stem.
test "forty sunflowers take 250 plants in each sowing" {
  var layout = one_bed(100)
  crop = grow(edit layout, larkfield, original_flower("sunflower"), twice, 40)
  expect (crop.promised(), crop.harvest.plants, crop.total_feet, crop.stock_per_sowing())
    == (40, 250, 42, 278)
  expect layout.stretches.map(it => it.tenant.days.in_words())
    == ["Jul 9 to Sep 23", "Jul 19 to Oct 3"]
}

test "a short bed cuts the promise" {
  var layout = one_bed(21)
  crop = grow(edit layout, larkfield, original_flower("sunflower"), twice, 40)
  expect (crop.total_feet, crop.harvest.plants, crop.promised()) == (20, 120, 19)
}

test "nothing is sown for a crop that has a gap" {
  var layout = one_bed(100)
  crop = grow(edit layout, larkfield, original_flower("sunflower"), Method {}, 40)
  expect crop.promised() == 0 and crop.sowings.is_empty() and layout.stretches.is_empty()
}

test "a crop waits for a bed if it can still bloom in time" {
  var layout = one_bed(100, free_from: day_of(2027, 7, 10))
  crop = grow(edit layout, larkfield, original_flower("zinnia"), Method {}, 40)
  expect crop.promised() == 40 and short(crop.sowings[0].planted_out) == "Jul 10"
}

// Ten plants give 300 stems over 98 days, so two days give 6.1, and losses leave 4.9.
test "established perennials take no bed, and give only what they have" {
  var layout = one_bed(100)
  patch = Method { patch: Patch { age: 3, plants: 10 } }
  expect grow(edit layout, larkfield, original_flower("mint"), patch, 40).promised() == 4
  expect layout.stretches.is_empty()
}

test "a new perennial keeps its ground after it has bloomed" {
  var layout = one_bed(20)
  expect grow(edit layout, larkfield, original_flower("sedum"), Method {}, 4).promised() == 3
  next_year = Stay { from: day_of(2028, 5, 1), until: day_of(2028, 9, 1) }
  newcomer = Tenant { flower: "zinnia", sowing: 0, days: next_year, is_in_tunnel: false, step: 12 }
  expect layout.room_for([newcomer], 20) == 0
}

// It's over in time for a third sowing to have the first one's ground.
const quick_flower = Flower {
  ..original_flower("sunflower"),
  days_to_bloom: 20,
  days_in_bloom: 14,
  stems_per_plant: 10,
}

// Nine feet give as many plants as ten. But where a place fits in the last foot, the second sowing
// would then stand in both beds, and leave the third no room.
test "sowings keep a length that fits, if a shorter one wouldn't" {
  (flower, expected, feet) = each(
    (Flower { ..quick_flower, stock: :corms, spacing: 12, germination: 15 }, (4, 2), 10),
    (Flower { ..quick_flower, spacing: 18 }, (12, 6), 9),
  )
  var layout = Layout(List.filled(2, Bed { name: "Bed", feet: 10, free_from: always }))
  thrice = Method { sowings: 3, sowing_gap: 21 }
  crop = grow(edit layout, larkfield, flower, thrice, 30)
  expect (crop.harvest.plants, crop.promised()) == expected
  expect layout.stretches.map(it => (it.bed, it.start, it.end))
    == [(0, 0, feet), (1, 0, feet), (0, 0, feet)]
}

// Six feet fit, and so do ten, but nothing between. A foot holds 12 plants, and a plant is sure of
// four sevenths of a stem.
test "sowings that take turns get a longer length, if that fits where a shorter one doesn't" {
  (wanted, expected) = each((55, (97, 55)), (75, (120, 68)))
  var layout = Layout(List.filled(2, Bed { name: "Bed", feet: 10, free_from: always }))
  crop = grow(edit layout, larkfield, quick_flower, Method { sowings: 3, sowing_gap: 21 }, wanted)
  expect (crop.harvest.plants, crop.promised()) == expected and crop.total_feet == 30
}

test "every sowing gets ground for its plants, however two short beds are shared" {
  set_time_limit(2m)
  spacing: Spacing = each(6, 18, 30)
  flower = Flower {
    ..quick_flower,
    stock: each(Stock.seeds, Stock.corms),
    spacing,
    germination: 30,
  }

  method = Method { sowings: each(3, 5), sowing_gap: 21 }
  for feet in 1..=12 {
    for wanted in 1..=40 {
      var layout = Layout(List.filled(2, Bed { name: "Bed", feet, free_from: always }))
      crop = grow(edit layout, larkfield, flower, method, wanted)
      for sowing in 0..crop.sowings.size {
        ground = layout.stretches.filter(it => it.tenant.sowing == sowing).sum(it => it.feet())
        planted = if flower.stock == :seeds { crop.harvest.plants } else { crop.stock_per_sowing() }
        expect ground * 12 / spacing * (36 / spacing) >= planted
      }
    }
  }
}
