// How the tests set up a wedding. Each phrase is a list of answers, so they join with `+`, and a
// later answer replaces an earlier one. They're given to `season_of`, `wedding_of` or
// `sample_with`.
import ./catalog { original, original_flower }
import ./days { Yearly, date_of, day_of }
import ./diary { Diary, original_id }
import ./flowers { Flower, FlowerId }
import ./notebook { Notebook }
import ./plans { Plan }
import ./questions { Answer, FreeBed, Question, Topic, about }
import ./sample
import ./season { plans_for }

// A flower's id, a topic and its answer. A question about no flower has "" for the id.
pub type Given = (Text, Topic, Answer)

fn question_on(id: Str, topic: Topic) -> Question {
  if id == "" { Question { topic } } else { about(original_flower(id), topic) }
}

// These weddings in booking order, on the plain farm with some of its answers changed.
pub fn season_of(farm: [Given], weddings: [List<Given>]) -> Diary {
  var diary = Diary()
  for (id, topic, answer) in plain_farm + farm {
    diary.write(original_id, question_on(id, topic), answer)
  }

  for turn, answers in weddings {
    wedding: Text = if turn == 0 { original_id } else { "{turn}" }
    if turn > 0 { diary.add(wedding) }
    for (id, topic, answer) in answers { diary.write(wedding, question_on(id, topic), answer) }
  }

  diary
}

// One wedding on the plain farm. These answers may change the farm too.
pub fn wedding_of(answers: List<Given>) -> Notebook { season_of([], [answers]).notebook(0) }

// The sample wedding with some of its answers changed.
pub fn sample_with(changes: [Given]) -> Notebook {
  var changed = sample.wedding(2027)
  for (id, topic, answer) in changes { changed.write(question_on(id, topic), answer) }
  changed
}

pub fn plan_of(notebook: Notebook) -> Plan {
  Plan.of(notebook, original) else panic("there's no farm")
}

pub fn plans_of(diary: Diary, catalog: [Flower] = original) -> List<Plan> {
  plans_for(diary, catalog).map(plan => plan else panic("a wedding has no plan"))
}

const plain_farm: List<Given> = bed_of(200) + [
  ("", :grower, :words("Hazel")),
  ("", :last_frost, :yearly(Yearly { month: 5, day: 5 })),
  ("", :first_frost, :yearly(Yearly { month: 10, day: 10 })),
  ("", :swing, :number(7)),
  ("", :losses, :number(20)),
  ("", :bed_width, :number(36)),
  ("", :has_cooler, :no),
  ("", :has_tunnel, :no),
]

pub const southern_frosts: List<Given> = [
  ("", :last_frost, :yearly(Yearly { month: 10, day: 1 })),
  ("", :first_frost, :yearly(Yearly { month: 4, day: 20 })),
]

pub const five_day_cooler: List<Given> = [("", :has_cooler, :yes), ("", :cooler_days, :number(5))]

pub fn with_beds(beds: List<FreeBed>) -> List<Given> { [("", :beds, :beds(beds))] }

pub fn beds_of(lengths: [Int]) -> List<Given> {
  with_beds(lengths.map(feet => FreeBed { name: "Bed", feet }))
}

pub fn bed_of(feet: Int) -> List<Given> { beds_of([feet]) }

// Perennials that she has, which are three years old.
pub fn growing(id: Str, plants: Int) -> List<Given> {
  [(id, :is_established, :yes), (id, :plant_age, :number(3)), (id, :plant_count, :number(plants))]
}

pub fn dated(topic: Topic, month: Int, day: Int, year: Int = 2027) -> List<Given> {
  [("", topic, :date(date_of(day_of(year, month, day))))]
}

// A wedding in 2027, whose sowing can start on February 1.
pub fn couple(name: Str, month: Int, day: Int) -> List<Given> {
  dated(:wedding_date, month, day) + dated(:start_date, 2, 1) + [("", :couple, :words(name))]
}

pub fn ordering(ids: List<FlowerId>) -> List<Given> { [("", :order, :flowers(ids))] }

// An order of just this flower, unless an `ordering` follows. If it's a repeat bloomer, it's
// unpinched and picked twice a week.
pub fn wanting(id: Str, stems: Int) -> List<Given> {
  ordering([id])
    + [(id, :stems, :number(stems)), (id, :pinches, :no), (id, :picking, :picking(:often))]
}

pub fn sown_once(id: Str) -> List<Given> { [(id, :staggers, :no)] }

pub fn staggered(id: Str, sowings: Int, gap: Int) -> List<Given> {
  [(id, :staggers, :yes), (id, :sowings, :number(sowings)), (id, :sowing_gap, :number(gap))]
}

pub fn pinched(id: Str) -> List<Given> { [(id, :pinches, :yes)] }

pub fn pulling(id: Str) -> List<Given> { [(id, :pulls, :yes)] }

pub fn replacing(id: Str, substitute: Str) -> List<Given> {
  [(id, :substitute, :flower(substitute))]
}

pub const ann = couple("Ann", 9, 18)
pub const anns_zinnias = ann + wanting("zinnia", 80)

// After Ann's, 80 of these are cut from her planting, and 40 are sown.
pub const beas_zinnias = couple("Bea", 9, 11) + wanting("zinnia", 120)

pub const ann_and_bea = season_of([], [anns_zinnias, beas_zinnias])
