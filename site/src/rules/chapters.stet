// The interview's chapters: five about the farm and the wedding, and then one for each flower.
import ./flowers { Flower }
import ./notebook { Notebook }
import ./plans { Plan, requested_flowers }
import ./questions { Question, Topic, about, flower_topics }

pub table Part | title: Str {
  wedding      | "The wedding"
  frosts       | "Frosts and losses"
  beds         | "Free beds"
  shelter      | "Cooler and tunnel"
  order        | "The couple’s wishes"
}

table topics_in(part: Part) -> List<Topic> {
  :wedding => [:couple, :wedding_date, :start_date, :grower]
  :frosts  => [:last_frost, :first_frost, :swing, :losses]
  :beds    => [:beds, :bed_width]
  :shelter => [:has_cooler, :cooler_days, :has_tunnel, :tunnel_feet, :tunnel_shelter, :tunnel_lead]
  :order   => [:order]
}

pub type Subject = part(Part) | flower(Flower)

// `questions` has only those that her answers lead to.
pub data Chapter {
  key id: Text,
  title: Text,
  subject: Subject,
  questions: List<Question>,
  unanswered: List<Question>,
}

// A substitute's chapter follows that of the flower it stands in for, for as long as it's needed.
pub fn chapters_of(notebook: Notebook, catalog: [Flower], plan: Plan?) -> List<Chapter> {
  var chapters = Part.all.map(part => chapter_on(:part(part), notebook))
  for flower in requested_flowers(notebook, catalog) {
    chapters.push(chapter_on(:flower(flower), notebook))
    if plan?.request_with(flower.id)?.substitute is some(substitute) {
      chapters.push(chapter_on(:flower(substitute.flower), notebook))
    }
  }

  chapters
}

pub fn chapter_id(flower: Flower) -> Text { "flower-{flower.id}" }

fn chapter_on(subject: Subject, notebook: Notebook) -> Chapter {
  (id, title, possible) = match subject {
    :part(part) =>
      (Text(part.name), Text(part.title), topics_in(part).map(topic => Question { topic }))
    :flower(flower) =>
      (chapter_id(flower), flower.name, flower_topics.map(topic => about(flower, topic)))
  }

  questions = possible.filter(question => notebook.asks(question))
  unanswered = questions.filter(question => notebook.counted(question) is none)
  Chapter { id, title, subject, questions, unanswered }
}
