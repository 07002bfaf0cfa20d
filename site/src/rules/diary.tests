import json
import ./catalog { original_flower }
import ./generated { Setting }
import ./questions { Topic, about, flower_topics }
import ./sample

const couple = Question { topic: :couple }
const order = Question { topic: :order }
const mint = original_flower("mint")

// The second wedding has only been asked for mint.
fn sample_and_another() -> Diary {
  var diary = Diary.of(sample.wedding(2027))
  diary.add("second")
  diary.write("second", order, :flowers(["mint"]))
  diary
}

test "a saved wedding is read as a season of one, with every answer intact" (seed: u32) {
  notebook = Setting.likely.unpulled_wedding(seed)
  diary = json.decode_saved<Diary>(json.encode(notebook))
  expect diary.size() == 1 and diary.notebook(0) == notebook
}

test "a new wedding is asked only its own questions" {
  notebook = sample_and_another().notebook(1)
  questions = Topic.all.map(topic => if flower_topics.has(topic) or topic == :pulls {
    about(mint, topic)
  } else {
    Question { topic }
  })

  left = questions.filter(it => notebook.asks(it) and notebook.counted(it) is none)
  expect left.map(it => it.topic)
    == [:couple, :wedding_date, :start_date, :stems, :in_cooler, :substitute]
}

test "an answer about the farm is every wedding's, and any other is one wedding's" {
  var diary = sample_and_another()
  diary.write("second", about(mint, :plant_count), :number(200))
  diary.write("second", about(mint, :stems), :number(5))
  expect [0, 1].map(turn => diary.notebook(turn).number(about(mint, :plant_count))) == [200, 200]
  expect [0, 1].map(turn => diary.notebook(turn).number(about(mint, :stems))) == [45, 5]
}

test "the farm's answers outlast the wedding that they were given in, and the last one stays" {
  var diary = sample_and_another()
  second = diary.notebook(1)
  diary.remove(original_id)
  diary.write(original_id, couple, :words("Gone"))
  diary.remove("second")
  expect diary.size() == 1 and diary.notebook(0) == second
}
