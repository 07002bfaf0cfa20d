import ./catalog { original_flower }
import ./questions { about, flower_topics }

const sunflower = original_flower("sunflower")
const dahlia = original_flower("dahlia")
const peony = original_flower("peony")

fn ordering(ids: List<FlowerId>) -> Notebook {
  Notebook().given(Question { topic: :order }, :flowers(ids))
}

fn asked(notebook: Notebook, flower: Flower) -> List<Topic> {
  flower_topics.filter(topic => notebook.asks(about(flower, topic)))
}

test "each habit has its own questions" {
  var notebook = ordering(["sunflower", "dahlia", "peony"])
  expect asked(notebook, sunflower) == [:stems, :staggers]
  expect asked(notebook, dahlia) == [:stems, :pinches, :picking]
  expect asked(notebook, peony) == [:stems, :is_established]

  notebook.write(about(sunflower, :staggers), :yes)
  notebook.write(about(peony, :is_established), :yes)
  expect asked(notebook, sunflower) == [:stems, :staggers, :sowings, :sowing_gap]
  expect asked(notebook, peony) == [:stems, :is_established, :plant_age, :plant_count]
}

test "a cooler and a tunnel open further questions" {
  var notebook = ordering(["dahlia", "peony", "zinnia"])
  notebook.write(Question { topic: :has_cooler }, :yes)
  expect notebook.asks(Question { topic: :cooler_days })
  expect not notebook.asks(Question { topic: :tunnel_feet })

  notebook.write(Question { topic: :has_tunnel }, :yes)
  expect asked(notebook, dahlia) == [:stems, :pinches, :picking, :in_tunnel, :in_cooler]
  expect asked(notebook, peony) == [:stems, :is_established, :in_cooler]
  expect asked(notebook, original_flower("zinnia")) == [:stems, :pinches, :picking, :in_tunnel]
}

test "a substitute has a chapter while the flower that it stands in for is wanted" {
  var notebook = ordering(["peony"])
  expect asked(notebook, dahlia) == []
  notebook.write(about(peony, :substitute), :flower("dahlia"))
  notebook.write(about(dahlia, :pinches), :yes)
  expect asked(notebook, dahlia) == [:pinches, :picking]

  notebook.write(Question { topic: :order }, :flowers([]))
  expect not notebook.says_yes(about(dahlia, :pinches))
  notebook.write(Question { topic: :order }, :flowers(["peony"]))
  expect notebook.says_yes(about(dahlia, :pinches))
}

test "a number that's out of range doesn't count" {
  swing = Question { topic: :swing }
  expect Notebook().given(swing, :number(21)).number(swing) == 21
  expect Notebook().given(swing, :number(22)).counted(swing) is none
}
