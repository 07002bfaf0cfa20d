import ./catalog { original, original_flower }
import ./notebook { Notebook }
import ./plans { Plan }
import ./questions { Answer, FreeBed, Question, Topic, about }
import ./sample

// The sample wedding with some of its answers changed. A question about the farm has "" for its
// flower.
pub fn sample_with(changes: [(Text, Topic, Answer)]) -> Notebook {
  var changed = sample.wedding(2027)
  for (id, topic, answer) in changes {
    changed.write(
      if id == "" { Question { topic } } else { about(original_flower(id), topic) },
      answer,
    )
  }

  changed
}

// A wedding with one flower, on the sample's farm with these beds and no cooler or tunnel.
pub fn wedding_with_only(id: Str, bed_feet: [Int], answers: [(Topic, Answer)]) -> Notebook {
  farm: List<(Text, Topic, Answer)> = [
    ("", :order, :flowers([id])),
    ("", :beds, :beds(bed_feet.map(feet => FreeBed { name: "Bed", feet }))),
    ("", :has_cooler, :no),
    ("", :has_tunnel, :no),
  ]
  sample_with(farm + answers.map(((topic, answer)) => (Text(id), topic, answer)))
}

pub fn plan_of(notebook: Notebook) -> Plan {
  Plan.of(notebook, original) else panic("there's no farm")
}

// Forty sunflowers, from three sowings that are a swing apart. Each blooms for ten days, so a wider
// swing than that leaves lulls between the three seasons.
pub fn sunflowers_a_swing_apart(swing: Int, bed_feet: Int) -> Notebook {
  wedding_with_only(
    "sunflower",
    [bed_feet],
    [
      (:stems, :number(40)),
      (:staggers, :yes),
      (:sowings, :number(3)),
      (:sowing_gap, :number(swing)),
    ],
  ).given(Question { topic: :swing }, :number(swing))
}
