import random
import ./catalog { original, original_flower }
import ./chores { chores_in }
import ./days { Yearly, date_of, day_of }
import ./generated { Setting, any_answer, any_catalog }
import ./helpers { Given, bed_of, dated, ordering, plan_of, sample_with }
import ./questions { FreeBed, flower_topics }

fn advice_on(id: Str, changes: [Given]) -> (Trouble?, List<Remedy>) {
  notebook = sample_with(changes)
  plan = plan_of(notebook)
  crop = plan.crop_of(id) else panic("it isn't grown")
  (trouble_with(crop), remedies(notebook, original, plan, crop))
}

test "each trouble is told from the others" {
  expect advice_on("zinnia", []).0 is none
  expect advice_on("white_sunflower", []).0 == :short_run
  expect advice_on("peony", []).0 == :out_of_bloom
  expect advice_on("peony", dated(:wedding_date, 11, 20)).0 == :out_of_bloom
  expect advice_on("zinnia", dated(:wedding_date, 6, 12)).0 == :too_soon
  expect advice_on("zinnia", dated(:wedding_date, 10, 5)).0 == :frost
  expect advice_on("zinnia", [("zinnia", :stems, :number(5000))]).0 == :no_room
  expect advice_on("mint", [("mint", :plant_count, :number(3))]).0 == :too_few_plants
  expect advice_on("peony", dated(:wedding_date, 6, 8) + [("peony", :plant_age, :number(2))]).0
    == :too_young
}

test "a second sowing closes the sunflowers' gap" {
  expect advice_on("white_sunflower", []).1
    == [Remedy { change: :stagger(2, 10), promised: 40, feet: 42, cost: 0 }]
}

test "the tunnel is offered against frost only if she has one" {
  expect advice_on("zinnia", dated(:wedding_date, 10, 9)).1.map(it => it.change) == [:use_tunnel]
  expect advice_on("zinnia", dated(:wedding_date, 10, 9) + [("", :has_tunnel, :no)]).1 == []
}

// The zinnias would fill the tunnel, and leave none of it for the 60 lisianthus.
test "a remedy says what it would take from other flowers" {
  changes = dated(:wedding_date, 10, 9) + ordering(["zinnia", "lisianthus"])
  expect advice_on("zinnia", changes).1.map(it => it.cost) == [60]
}

test "after a remedy, the letter has the stems that it offered, less the cost that it gave" (
  seed: u32,
) {
  notebook = Setting.likely.unpulled_wedding(seed)
  plan = plan_of(notebook)
  for request in plan.requests {
    for crop in request.crops().filter(it => it.shortfall() > 0) {
      for remedy in remedies(notebook, original, plan, crop) {
        var taken = copy notebook
        for (topic, answer) in remedy.change.answers() {
          taken.write(about(crop.flower, topic), answer)
        }

        // Any more than were missing only replace the substitute's.
        gained = min(remedy.promised - crop.promised(), request.shortfall())
        expect plan_of(taken).promised() >= plan.promised() + gained - remedy.cost
      }
    }
  }
}

test "substitutes are of a like color, in bloom, and not already grown" {
  notebook = sample_with([("peony", :substitute, :no)])
  offers = substitutes(notebook, original, plan_of(notebook), original_flower("peony"))
  ids = offers.map(offer => offer.flower.id)
  expect ids[..2] == ["phlox", "apricot_stock"] and offers[0].promised == 30 and ids.has("dahlia")
  expect not ids.has("astilbe") and not ids.has("lisianthus") and not ids.has("cornflower")
}

fn check_none_is_left_out(seed: Int, catalog: [Flower]) {
  notebook = Setting.likely.unpulled_wedding(seed)
  plan = Plan.of(notebook, catalog) else panic("there's no farm")
  short = plan.requests.first_where(it => it.shortfall() > 0 and it.substitute is none) else return
  wanted = short.crop.flower
  offered = substitutes(notebook, catalog, plan, wanted).map(offer => offer.flower.id)
  var rng = random.new(seed)
  for flower in catalog {
    if not plan.can_stand_in(flower, wanted) { continue }
    var chosen = notebook.given(about(wanted, :substitute), :flower(flower.id))
    for topic in flower_topics {
      chosen.write(about(flower, topic), any_answer(edit rng, topic))
    }

    expect offered.has(flower.id) or Plan.of(chosen, catalog)?.crop_of(flower.id)?.promised() == 0
  }
}

test "a flower is offered if any answers about it would give stems" (seed: u32) {
  check_none_is_left_out(seed, original)
}

test "that includes one that only has room for sowings that are a swing apart" {
  for seed in [1012, 1952, 3357, 10_644] { check_none_is_left_out(seed, original) }
  for seed in [916, 8069] { check_none_is_left_out(seed, any_catalog(seed)) }
}

test "that includes one whose bloom is so brief that its sowings have to be further apart" {
  for seed in [1836, 4475] { check_none_is_left_out(seed, any_catalog(seed)) }
}

test "with room to spare, a flower is offered just if some pattern of sowing covers every year" {
  set_time_limit(2m)
  wanted = original_flower("peony")
  brief = Flower {
    ..original_flower("sunflower"),
    color: wanted.color,
    days_in_bloom: each(1, 2, 3, 5, 7),
    days_in_cooler: each(2, 4, 10, 30),
  }

  for swing in 5..=21 {
    notebook = sample_with(
      dated(:wedding_date, 9, 1)
        + ordering([wanted.id])
        + bed_of(1000)
        + [("", :swing, :number(swing)), ("", :cooler_days, :number(30)), ("", :has_tunnel, :no)]
    )
    plan = Plan.of(notebook, [wanted, brief]) else panic("there's no farm")

    var can_stand_in = false
    for sowings in 1..=most_sowings {
      for sowing_gap in 3..=21 {
        var layout = copy plan.layout
        method = Method { sowings, sowing_gap, is_in_cooler: true }
        if supply(edit layout, plan.farm, brief, method, 40, []).promised() > 0 {
          can_stand_in = true
        }
      }
    }

    expect substitutes(notebook, [wanted, brief], plan, wanted).is_empty() == not can_stand_in
  }
}

test "any flower that the catalog accepts can be planned, for any day of the year" (
  any_flower: Flower,
  date: Yearly,
  is_staggered: Bool,
) {
  flower = Flower { ..any_flower, id: "lisianthus" }
  notebook = sample_with(
    dated(:wedding_date, date.month, date.day)
      + [("lisianthus", :staggers, if is_staggered { :yes } else { :no })]
  )
  plan = Plan.of(notebook, [flower]) else panic("there's no farm")
  crop = plan.crops()[0]
  expect remedies(notebook, [flower], plan, crop).all(remedy => remedy.promised <= 60)
  expect chores_in(plan).is_empty() == (crop.promised() == 0)
}
