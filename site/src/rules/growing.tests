import ./catalog { original_flower }
import ./days { day_of, short }
import ./farm { Patch, always }
import ./sample

// The wedding is on September 18, the frosts are May 5 and October 10, and years swing by 7 days.
const larkfield = Farm.of(sample.wedding(2027)) else panic("the sample has a farm")

fn dates(timing: Schedule) -> List<Text> {
  List.filled_by(timing.sowings.size, at => {
    sowing = timing.sowings[at]
    "{short(sowing.sown)}, {short(sowing.planted_out)}, {short(timing.bloom.openings[at])}"
  })
}

fn timed(id: Str, method: Method, on: Farm = larkfield) -> Schedule {
  schedule(on, original_flower(id), method, always)
}

fn yield_of(id: Str, method: Method) -> Int {
  stems_per_hundred_plants(original_flower(id), method, timed(id, method))
}

test "sowings are centered on the two cutting days" {
  expect dates(timed("sunflower", Method {})) == ["Jul 14, Jul 14, Sep 12"]
  expect dates(timed("sunflower", Method { sowings: 2, sowing_gap: 10 }))
    == ["Jul 9, Jul 9, Sep 7", "Jul 19, Jul 19, Sep 17"]
}

test "pinching calls for an earlier sowing, and a tunnel for a later one" {
  expect dates(timed("zinnia", Method {})) == ["Jun 11, Jul 2, Aug 20"]
  expect dates(timed("zinnia", Method { is_pinched: true })) == ["May 28, Jun 18, Aug 20"]
  expect dates(timed("zinnia", Method { is_in_tunnel: true })) == ["Jun 18, Jul 9, Aug 20"]
}

test "a crop waits for a late season's last frost, for its bed and for the grower" {
  june = Farm { ..larkfield, wedding: day_of(2027, 6, 12) }
  expect dates(timed("zinnia", Method {}, on: june)) == ["Apr 21, May 12, Jun 30"]
  expect dates(timed("zinnia", Method { is_in_tunnel: true }, on: june))
    == ["Mar 31, Apr 21, Jun 2"]
  expect dates(timed("larkspur", Method {}, on: june)) == ["Apr 14, Apr 14, Jul 18"]

  august = day_of(2027, 8, 1)
  expect dates(schedule(larkfield, original_flower("zinnia"), Method {}, august))
    == ["Jul 11, Aug 1, Sep 19"]
  expect dates(timed("zinnia", Method {}, on: Farm { ..larkfield, start: august }))
    == ["Aug 1, Aug 22, Oct 10"]
}

test "hardiness and a tunnel each put off the killing frost" {
  expect short(timed("zinnia", Method {}).bloom.frost) == "Oct 10"
  expect short(timed("lisianthus", Method { is_in_tunnel: true }).bloom.frost) == "Nov 14"
}

test "a cooler keeps stems no longer than she or the flower allows" {
  expect timed("peony", Method {}).bloom.cutting.in_words() == "Sep 16 to Sep 17"
  expect timed("peony", Method { is_in_cooler: true }).bloom.cutting.length() == 5
  expect timed("dahlia", Method { is_in_cooler: true }).bloom.cutting.length() == 4
}

test "pinching and picking set a repeat bloomer's yield" {
  expect yield_of("zinnia", Method { is_pinched: true }) == 1500
  expect yield_of("zinnia", Method { picking: :weekly }) == 600
  expect timed("zinnia", Method { picking: :weekly }).bloom.days == 42
}

test "a perennial comes into its full yield over three years" {
  yields = [2, 3, 4, 5, 9].map(age => yield_of("peony", Method { patch: Patch { age, plants: 1 } }))
  expect yields == [0, 300, 600, 900, 900]
}

test "a new perennial gives stems only if it has time to settle" {
  expect yield_of("sedum", Method {}) == 400

  // Yarrow opens on June 22 in an early year, which is 60 days after April 23.
  for (day, expected) in [(23, 600), (24, 0)] {
    timing = timed("yarrow", Method {}, on: Farm { ..larkfield, start: day_of(2027, 4, day) })
    expect stems_per_hundred_plants(original_flower("yarrow"), Method {}, timing) == expected
  }
}

// This goes out on September 8, five days before it opens.
const potted_stock = Flower { ..original_flower("white_stock"), days_indoors: 83, days_in_bloom: 8 }

test "a flower that opens soon after it goes out keeps the catalog's time, whatever the swing" {
  farm = Farm { ..larkfield, swing: each(1, 7, 21) }
  expect dates(schedule(farm, potted_stock, Method {}, always)) == ["Jun 17, Sep 8, Sep 13"]
}

test "nothing is in bloom before it's in the ground, even in an early season or a tunnel" {
  bloom = schedule(larkfield, potted_stock, Method {}, always).bloom
  expect [-7, 0, 7].map(shift => bloom.band(bloom.openings[0], shift).in_words())
    == ["Sep 9 to Sep 13", "Sep 13 to Sep 20", "Sep 20 to Sep 27"]
  expect dates(schedule(larkfield, potted_stock, Method { is_in_tunnel: true }, always))
    == ["Jun 21, Sep 12, Sep 13"]
}
