import random
import ./catalog { original, original_flower }
import ./generated { Setting, any_answer, any_catalog }
import ./helpers { bed_of, dated, ordering, plan_of, sample_with }
import ./questions { flower_topics }

test "substitutes are of a like color, in bloom, and not already grown" {
  notebook = sample_with([("peony", :substitute, :no)])
  offers = substitutes(notebook, original, plan_of(notebook), original_flower("peony"))
  ids = offers.map(offer => offer.flower.id)
  expect ids[..2] == ["phlox", "apricot_stock"] and offers[0].promised == 30 and ids.has("dahlia")
  expect not ids.has("astilbe") and not ids.has("lisianthus") and not ids.has("cornflower")
}

fn check_none_is_left_out(seed: Int, catalog: [Flower]) {
  notebook = Setting.likely.unpulled_wedding(seed)
  plan = Plan.of(notebook, catalog) else panic("there's no farm")
  short = plan.requests.first_where(it => it.shortfall() > 0 and it.substitute is none) else return
  wanted = short.crop.flower
  offered = substitutes(notebook, catalog, plan, wanted).map(offer => offer.flower.id)
  var rng = random.new(seed)
  for flower in catalog {
    if not plan.can_stand_in(flower, wanted) { continue }
    var chosen = notebook.given(about(wanted, :substitute), :flower(flower.id))
    for topic in flower_topics {
      chosen.write(about(flower, topic), any_answer(edit rng, topic))
    }

    expect offered.has(flower.id) or Plan.of(chosen, catalog)?.crop_of(flower.id)?.promised() == 0
  }
}

test "a flower is offered if any answers about it would give stems" (seed: u32) {
  check_none_is_left_out(seed, original)
}

test "that includes one that only has room for sowings that are a swing apart" {
  for seed in [1012, 1952, 3357, 10_644] { check_none_is_left_out(seed, original) }
  for seed in [916, 8069] { check_none_is_left_out(seed, any_catalog(seed)) }
}

test "that includes one whose bloom is so brief that its sowings have to be further apart" {
  for seed in [1836, 4475] { check_none_is_left_out(seed, any_catalog(seed)) }
}

test "with room to spare, a flower is offered just if some pattern of sowing covers every year" {
  set_time_limit(2m)
  wanted = original_flower("peony")
  brief = Flower {
    ..original_flower("sunflower"),
    color: wanted.color,
    days_in_bloom: each(1, 2, 3, 5, 7),
    days_in_cooler: each(2, 4, 10, 30),
  }

  for swing in 5..=21 {
    notebook = sample_with(
      dated(:wedding_date, 9, 1)
        + ordering([wanted.id])
        + bed_of(1000)
        + [("", :swing, :number(swing)), ("", :cooler_days, :number(30)), ("", :has_tunnel, :no)]
    )
    plan = Plan.of(notebook, [wanted, brief]) else panic("there's no farm")

    var can_stand_in = false
    for sowings in 1..=most_sowings {
      for sowing_gap in 3..=21 {
        var layout = copy plan.layout
        method = Method { sowings, sowing_gap, is_in_cooler: true }
        if supply(edit layout, plan.farm, brief, method, 40, []).promised() > 0 {
          can_stand_in = true
        }
      }
    }

    expect substitutes(notebook, [wanted, brief], plan, wanted).is_empty() == not can_stand_in
  }
}
