import ./catalog { original, original_flower }
import ./days { Yearly, date_of, day_of }
import ./diary { Diary }
import ./notebook { Notebook }
import ./plans { Plan }
import ./questions { Answer, FreeBed, Question, Topic, about }
import ./sample

// A flower's id, a topic and its answer. A question about no flower has "" for the id.
pub type Given = (Text, Topic, Answer)

fn question_on(id: Str, topic: Topic) -> Question {
  if id == "" { Question { topic } } else { about(original_flower(id), topic) }
}

// The sample wedding with some of its answers changed.
pub fn sample_with(changes: [Given]) -> Notebook {
  var changed = sample.wedding(2027)
  for (id, topic, answer) in changes { changed.write(question_on(id, topic), answer) }
  changed
}

// A wedding with one flower, on the sample's farm with these beds and no cooler or tunnel.
pub fn wedding_with_only(id: Str, bed_feet: [Int], answers: [(Topic, Answer)]) -> Notebook {
  farm: List<(Text, Topic, Answer)> = [
    ("", :order, :flowers([id])),
    ("", :beds, :beds(bed_feet.map(feet => FreeBed { name: "Bed", feet }))),
    ("", :has_cooler, :no),
    ("", :has_tunnel, :no),
  ]
  sample_with(farm + answers.map(((topic, answer)) => (Text(id), topic, answer)))
}

pub fn plan_of(notebook: Notebook) -> Plan {
  Plan.of(notebook, original) else panic("there's no farm")
}

// Forty sunflowers, from three sowings that are a swing apart. Each blooms for ten days, so a wider
// swing than that leaves lulls between the three seasons.
pub fn sunflowers_a_swing_apart(swing: Int, bed_feet: Int) -> Notebook {
  wedding_with_only(
    "sunflower",
    [bed_feet],
    [
      (:stems, :number(40)),
      (:staggers, :yes),
      (:sowings, :number(3)),
      (:sowing_gap, :number(swing)),
    ],
  ).given(Question { topic: :swing }, :number(swing))
}

const plain_farm: List<Given> = [
  ("", :grower, :words("Hazel")),
  ("", :last_frost, :yearly(Yearly { month: 5, day: 5 })),
  ("", :first_frost, :yearly(Yearly { month: 10, day: 10 })),
  ("", :swing, :number(7)),
  ("", :losses, :number(20)),
  bed_of(200),
  ("", :bed_width, :number(36)),
  ("", :has_cooler, :no),
  ("", :has_tunnel, :no),
]

pub fn bed_of(feet: Int) -> Given { ("", :beds, :beds([FreeBed { name: "Bed", feet }])) }

pub fn dated(topic: Topic, month: Int, day: Int, year: Int = 2027) -> Given {
  ("", topic, :date(date_of(day_of(year, month, day))))
}

pub fn growing(id: Str, plants: Int) -> List<Given> {
  [(id, :is_established, :yes), (id, :plant_age, :number(3)), (id, :plant_count, :number(plants))]
}

// A wedding in 2027, whose sowing can start on February 1.
pub fn couple(name: Str, month: Int, day: Int) -> List<Given> {
  [("", :couple, :words(name)), dated(:wedding_date, month, day), dated(:start_date, 2, 1)]
}

pub const ann = couple("Ann", 9, 18)

// An order of one flower. If it's a repeat bloomer, it's unpinched and picked twice a week.
pub fn wanting(id: Str, stems: Int) -> List<Given> {
  [
    ("", :order, :flowers([id])),
    (id, :stems, :number(stems)),
    (id, :pinches, :no),
    (id, :picking, :picking(:often)),
  ]
}

pub fn staggered(id: Str, sowings: Int, gap: Int) -> List<Given> {
  [(id, :staggers, :yes), (id, :sowings, :number(sowings)), (id, :sowing_gap, :number(gap))]
}

pub fn pulling(id: Str) -> List<Given> { [(id, :pulls, :yes)] }

// These weddings in booking order, on a plain farm with some of its answers changed.
pub fn season_of(farm: [Given], weddings: [List<Given>]) -> Diary {
  var diary = Diary()
  for (id, topic, answer) in plain_farm + farm { diary.write("", question_on(id, topic), answer) }
  for place, answers in weddings {
    wedding: Text = if place == 0 { "" } else { "{place}" }
    if place > 0 { diary.add(wedding) }
    for (id, topic, answer) in answers { diary.write(wedding, question_on(id, topic), answer) }
  }

  diary
}
