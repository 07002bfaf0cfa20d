// Generated weddings and catalogs, for the tests that have to hold for any of them.
import random { Rng }
import ./catalog { original }
import ./days { Day, Yearly, date_of, day_of }
import ./diary { Diary }
import ./farm { day_for }
import ./flowers { Flower, Habit, Stock }
import ./helpers { Given, sample_with }
import ./notebook { Notebook }
import ./plans { requested_flowers }
import ./questions { Answer, FarmDate, FreeBed, Picking, Question, Topic, about, flower_topics }

const new_year = day_of(2027, 1, 1)

fn one_of(edit rng: Rng, numbers: [Int]) -> Int { numbers[rng.below(numbers.size)] }

pub fn any_answer(edit rng: Rng, topic: Topic) -> Answer {
  match topic.kind {
    :number(low, high, usual, _) => :number(low + rng.below(min(high, usual * 3) - low + 1))
    :picking => :picking(Picking.all[rng.below(3)])
    else => if rng.below(3) == 0 { :no } else { :yes }
  }
}

fn any_bed(edit rng: Rng, earliest: Day) -> FreeBed {
  var bed = FreeBed { name: "Bed", feet: 1 + rng.below(80) }
  if rng.below(2) == 0 { bed.free_from = date_of(earliest + rng.below(130)) }
  bed
}

// A likely wedding in 2027, with the sample's frosts and every question answered.
fn likely_wedding(seed: Int) -> Notebook {
  var rng = random.stream(seed, 0)
  order: List<Text> = List.filled_by(6, _ => original[rng.below(original.size)].id)
  var answers: List<Given> = [
    ("", :order, :flowers(order)),
    ("", :wedding_date, :date(date_of(new_year + 140 + rng.below(170)))),
    ("", :start_date, :date(date_of(new_year + rng.below(150)))),
    ("", :beds, :beds(List.filled_by(3, _ => any_bed(edit rng, new_year + 100)))),
  ]

  for topic in Topic.all {
    if flower_topics.has(topic) {
      for flower in original {
        answers.push((flower.id, topic, any_answer(edit rng, topic)))
      }
    } else if topic != :pulls and topic.kind is :yes_or_no | :number(_, _, _, _) {
      answers.push(("", topic, any_answer(edit rng, topic)))
    }
  }

  for id in order {
    answers.push((id, :substitute, :flower(original[rng.below(original.size)].id)))
  }

  sample_with(answers)
}

// A likely wedding on a farm whose summer begins in any month, so that many run over the new year.
// 2028 is a leap year, and 2100 isn't.
fn faraway_wedding(seed: Int) -> Notebook {
  var rng = random.stream(seed, 3), notebook = likely_wedding(seed)
  thaw = rng.below(365)
  last_frost = day_of_the_year(thaw)
  spring = last_frost.in_year(one_of(edit rng, [2027, 2028, 2099]))
  answers: List<(Topic, Answer)> = [
    (:last_frost, :yearly(last_frost)),
    (:first_frost, :yearly(day_of_the_year(thaw + 110 + rng.below(120)))),
    (:wedding_date, :date(date_of(spring + 20 + rng.below(200)))),
    (:start_date, :date(date_of(spring - 120 + rng.below(150)))),
    (:beds, :beds(List.filled_by(3, _ => any_bed(edit rng, spring - 24)))),
  ]

  for (topic, answer) in answers { notebook.write(Question { topic }, answer) }
  notebook
}

fn day_of_the_year(days: Int) -> Yearly {
  date = date_of(new_year + days % 365)
  Yearly { month: date.month, day: date.day }
}

// Small orders of quick flowers in short beds. They're sown so many times, and so far apart, that
// the first sowings are cleared before the last go in.
fn crowded_wedding(seed: Int) -> Notebook {
  var rng = random.stream(seed, 4), notebook = likely_wedding(seed)
  quick =
    original.filter(it => it.habit == :single_cut and it.days_to_bloom - it.days_indoors <= 60)
  order = List.filled_by(3, _ => quick[rng.below(quick.size)])
  beds =
    List.filled_by(3, _ => FreeBed { ..any_bed(edit rng, new_year + 60), feet: 4 + rng.below(24) })
  answers: List<(Topic, Answer)> = [
    (:order, :flowers(order.map(flower => flower.id))),
    (:wedding_date, :date(date_of(new_year + 200 + rng.below(70)))),
    (:swing, :number(1 + rng.below(7))),
    (:beds, :beds(beds)),
    (:has_tunnel, :no),
  ]

  for (topic, answer) in answers { notebook.write(Question { topic }, answer) }
  for flower in order {
    notebook.write(about(flower, :stems), :number(1 + rng.below(20)))
    notebook.write(about(flower, :staggers), :yes)
    notebook.write(about(flower, :sowings), :number(5 + rng.below(2)))
    notebook.write(about(flower, :sowing_gap), :number(15 + rng.below(7)))
  }

  notebook
}

// A late summer's orders of flowers that can be shared, with time and room to plant new perennials.
fn roomy_wedding(seed: Int) -> Notebook {
  var rng = random.stream(seed, 6), notebook = likely_wedding(seed)
  shared = original.filter(it => it.habit != :single_cut and it.first_cutting_year == 1)
  order = List.filled_by(4, _ => shared[rng.below(shared.size)].id)
  answers: List<(Topic, Answer)> = [
    (:order, :flowers(order)),
    (:wedding_date, :date(date_of(new_year + 235 + rng.below(30)))),
    (:start_date, :date(date_of(new_year + 30))),
    (:beds, :beds([FreeBed { name: "Bed", feet: 100 + rng.below(900) }])),
  ]

  for (topic, answer) in answers { notebook.write(Question { topic }, answer) }
  notebook
}

fn odd_answer(edit rng: Rng, topic: Topic) -> Answer? {
  far_off =
    date_of(one_of(edit rng, [day_of(2000, 1, 1), day_of(2028, 2, 29), day_of(2200, 12, 31)]))
  match topic.kind {
    :number(low, high, _, _) => :number(one_of(edit rng, [low, high]))
    :date => :date(far_off)
    :yearly => :yearly(Yearly { month: 1 + rng.below(12), day: 5 })
    :beds => {
      beds = [
        FreeBed { name: "Bed", feet: 1000 },
        FreeBed { name: "Bed", feet: 1, free_from: far_off },
      ]
      :beds(beds[..rng.below(3)])
    }
    else => none
  }
}

// A wedding with about a quarter of its answers at the edge of what the interview accepts.
fn odd_wedding(seed: Int) -> Notebook {
  var rng = random.stream(seed, 1), notebook = likely_wedding(seed)
  questions = Topic.all.filter(topic => topic != :pulls).map(topic => Question { topic })
    + requested_flowers(notebook, original)
      .flat_map(flower => flower_topics.map(topic => about(flower, topic)))
  for question in questions {
    if rng.below(4) == 0 and odd_answer(edit rng, question.topic) is some(answer) {
      notebook.write(question, answer)
    }
  }

  notebook
}

// The catalog with every flower edited.
pub fn any_catalog(seed: Int) -> List<Flower> {
  var rng = random.stream(seed, 2)
  original.map(flower => {
    days_indoors = one_of(edit rng, [0, 0, 0, 1, 28, 180])
    Flower {
      ..flower,
      habit: Habit.all[rng.below(Habit.all.size)],
      stock: Stock.all[rng.below(Stock.all.size)],
      days_indoors,
      days_to_bloom: days_indoors + one_of(edit rng, [1, 20, 60, 90, 185]),
      days_in_bloom: one_of(edit rng, [1, 14, 30, 60, 365]),
      stems_per_plant: one_of(edit rng, [1, 12, 100]),
      spacing: one_of(edit rng, [2, 9, 18, 72, 2 + rng.below(71)]),
      germination: one_of(edit rng, [1, 95, 100, 1 + rng.below(100)]),
    }
  })
}

pub type Setting = likely | faraway | odd | crowded | roomy

// None of its flowers is pulled. Some tests keep seeds for what they draw, so a new draw needs a
// stream of its own, as the pulls have.
pub fn Setting.unpulled_wedding(self, seed: Int) -> Notebook {
  match self {
    :likely => likely_wedding(seed)
    :faraway => faraway_wedding(seed)
    :odd => odd_wedding(seed)
    :crowded => crowded_wedding(seed)
    :roomy => roomy_wedding(seed)
  }
}

// The same wedding, with about a third of its flowers pulled.
pub fn Setting.wedding_with_pulls(self, seed: Int) -> Notebook {
  var rng = random.stream(seed, 7), notebook = @unpulled_wedding(seed)
  for flower in original {
    if rng.below(3) == 0 { notebook.write(about(flower, :pulls), :yes) }
  }

  notebook
}

// Five weddings that ask for much the same flowers, and grow them in their own ways. Most are
// within days of the first, and a few are in another year. Each pulls about a third of its
// flowers.
pub fn Setting.season_with_pulls(self, seed: Int) -> Diary {
  var rng = random.stream(seed, 5), switches = random.stream(seed, 8)
  first = @wedding_with_pulls(seed)
  var diary = Diary.of(first)
  for turn in 1..5 {
    id = "{turn}"
    diary.add(id)
    years = one_of(edit rng, [0, 0, 0, 0, 0, 0, -365, 365])
    days = one_of(edit rng, [rng.below(7) - 3, rng.below(41) - 20])
    for topic in [Topic.wedding_date, :start_date] {
      day = (day_for(first, topic) else panic("she gave no date")) + years + days
      date = FarmDate.of(date_of(day)) else date_of(day - years - days)
      diary.write(id, Question { topic }, :date(date))
    }

    var order = first.requested().filter(_ => rng.below(4) > 0)
    order.push(original[rng.below(original.size)].id)
    rng.shuffle(edit order)
    diary.write(id, Question { topic: :couple }, :words("Couple {id}"))
    diary.write(id, Question { topic: :order }, :flowers(order))
    for flower in original {
      for topic in flower_topics.filter(it => not it.is_the_farms()) {
        diary.write(id, about(flower, topic), any_answer(edit rng, topic))
      }

      if switches.below(3) == 0 { diary.write(id, about(flower, :pulls), :yes) }
      other = first.requested()[rng.below(first.requested().size)]
      diary.write(id, about(flower, :substitute), :flower(other))
    }
  }

  diary
}
