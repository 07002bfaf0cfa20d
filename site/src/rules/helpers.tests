import ./catalog { original, original_flower }
import ./notebook { Notebook }
import ./plans { Plan }
import ./questions { Answer, Question, Topic, about }
import ./sample

// The sample wedding with some of its answers changed. A question about the farm has "" for its
// flower.
pub fn sample_with(changes: [(Text, Topic, Answer)]) -> Notebook {
  var changed = sample.wedding(2027)
  for (id, topic, answer) in changes {
    changed.write(
      if id == "" { Question { topic } } else { about(original_flower(id), topic) },
      answer,
    )
  }

  changed
}

pub fn plan_of(notebook: Notebook) -> Plan {
  Plan.of(notebook, original) else panic("there's no farm")
}
