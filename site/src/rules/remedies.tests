import ./catalog { original }
import ./chores { chores_in }
import ./days { Yearly }
import ./generated { Setting }
import ./helpers { Given, dated, ordering, plan_of, sample_with }
import ./questions { about }

fn remedies_for(id: Str, changes: [Given]) -> List<Remedy> {
  notebook = sample_with(changes)
  plan = plan_of(notebook)
  remedies(notebook, original, plan, plan.crop_of(id) else panic("it isn't grown"))
}

test "a second sowing closes the sunflowers' gap" {
  expect remedies_for("white_sunflower", [])
    == [Remedy { change: :stagger(2, 10), promised: 40, feet: 42, cost: 0 }]
}

test "the tunnel is offered against frost only if she has one" {
  expect remedies_for("zinnia", dated(:wedding_date, 10, 9)).map(it => it.change) == [:use_tunnel]
  expect remedies_for("zinnia", dated(:wedding_date, 10, 9) + [("", :has_tunnel, :no)]) == []
}

// The zinnias would fill the tunnel, and leave none of it for the 60 lisianthus.
test "a remedy says what it would take from other flowers" {
  changes = dated(:wedding_date, 10, 9) + ordering(["zinnia", "lisianthus"])
  expect remedies_for("zinnia", changes).map(it => it.cost) == [60]
}

test "after a remedy, the letter has the stems that it offered, less the cost that it gave" (
  seed: u32,
) {
  notebook = Setting.likely.unpulled_wedding(seed)
  plan = plan_of(notebook)
  for request in plan.requests {
    for crop in request.crops().filter(it => it.shortfall() > 0) {
      for remedy in remedies(notebook, original, plan, crop) {
        var taken = copy notebook
        for (topic, answer) in remedy.change.answers() {
          taken.write(about(crop.flower, topic), answer)
        }

        // Any more than were missing only replace the substitute's.
        gained = min(remedy.promised - crop.promised(), request.shortfall())
        expect plan_of(taken).promised() >= plan.promised() + gained - remedy.cost
      }
    }
  }
}

test "any flower that the catalog accepts can be planned, for any day of the year" (
  any_flower: Flower,
  date: Yearly,
  is_staggered: Bool,
) {
  flower = Flower { ..any_flower, id: "lisianthus" }
  notebook = sample_with(
    dated(:wedding_date, date.month, date.day)
      + [("lisianthus", :staggers, if is_staggered { :yes } else { :no })]
  )
  plan = Plan.of(notebook, [flower]) else panic("there's no farm")
  crop = plan.crops()[0]
  expect remedies(notebook, [flower], plan, crop).all(remedy => remedy.promised <= 60)
  expect chores_in(plan).is_empty() == (crop.promised() == 0)
}
