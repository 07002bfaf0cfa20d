import ./catalog { original }
import ./helpers { ordering, sample_with }

fn outline(notebook: Notebook) -> List<Text> {
  chapters = chapters_of(notebook, original, Plan.of(notebook, original))
  chapters.map(it => "{it.id} {it.unanswered.size}/{it.questions.size}")
}

expect outline(Notebook()) == ["wedding 4/4", "frosts 4/4", "beds 2/2", "shelter 2/2", "order 1/1"]

test "a substitute's chapter follows the flower that it stands in for" {
  expect outline(sample_with(ordering(["peony", "cosmos"])))[3..]
    == ["shelter 0/6", "order 0/1", "flower-peony 0/5", "flower-dahlia 0/4", "flower-cosmos 5/5"]
}

test "every topic but the substitute and the switch for pulling is among a chapter's questions" {
  asked = Part.all.flat_map(part => topics_in(part)) + flower_topics
  expect Topic.all.filter(topic => not asked.has(topic)) == [:substitute, :pulls]
}
