// Answers on an abandoned branch. These go by the questions that the interview shows, which the
// proofs in proofs/letter.stet don't look at.
import random { Rng }
import ./catalog { original }
import ./chapters { Chapter, chapters_of }
import ./flowers { Flower }
import ./generated { Setting, any_answer, any_catalog }
import ./helpers { Given, plan_of, sample_with }
import ./letter { signed_letter }
import ./notebook { Notebook }
import ./offers { substitutes }
import ./plans { Plan }
import ./questions { Answer, Question, Topic, about }

fn almanac(notebook: Notebook, catalog: [Flower]) -> (Plan, List<Chapter>, Text) {
  plan = Plan.of(notebook, catalog) else panic("there's no farm")
  (plan, chapters_of(notebook, catalog, plan), signed_letter(plan, notebook).plain())
}

fn questions_shown(notebook: Notebook, catalog: [Flower]) -> List<Question> {
  (plan, chapters, _) = almanac(notebook, catalog)
  short = plan.requests.filter(request => request.crop.shortfall() > 0)
  annuals = plan.crops().filter(crop => crop.flower.habit != :perennial)
  chapters.flat_map(chapter => chapter.questions)
    + annuals.map(crop => about(crop.flower, :pulls))
    + short.map(request => about(request.crop.flower, :substitute))
}

fn another_answer(edit rng: Rng, topic: Topic) -> Answer {
  id = original[rng.below(original.size)].id
  match topic {
    :order => :flowers([id])
    :substitute => :flower(id)
    else => any_answer(edit rng, topic)
  }
}

fn only_those_shown(notebook: Notebook, catalog: [Flower]) -> Notebook {
  var fresh = Notebook()
  for question in questions_shown(notebook, catalog) {
    if notebook.counted(question) is some(answer) { fresh.write(question, answer) }
  }

  fresh
}

test "a fresh notebook with only the answers on show gives the same almanac" (seed: u32) {
  notebook = each(Setting.likely, :crowded).wedding_with_pulls(seed)
  catalog = if each(false, true) { any_catalog(seed) } else { original }
  expect almanac(only_those_shown(notebook, catalog), catalog) == almanac(notebook, catalog)
}

test "a fresh notebook with only the answers on show is offered the same flowers" (seed: u32) {
  notebook = Setting.likely.wedding_with_pulls(seed)
  (plan, fresh) = (plan_of(notebook), only_those_shown(notebook, original))
  short = plan.requests.first_where(it => it.shortfall() > 0 and it.substitute is none) else return
  offers = [notebook, fresh].map(
    answers => substitutes(answers, original, plan, short.crop.flower)
      .map(it => (it.flower.id, it.promised, it.cost))
  )
  expect offers[0] == offers[1]
}

test "the almanac returns after she answers every question on another branch" (seed: u32) {
  var rng = random.new(seed)
  notebook = Setting.likely.wedding_with_pulls(seed)
  (before, shown) = (almanac(notebook, original), questions_shown(notebook, original))
  for fork in shown.filter(it => it.topic.kind is :yes_or_no | :flowers | :flower) {
    expect notebook.counted(fork) is not none or fork.topic == :pulls
    first = notebook.counted(fork) else Answer.no
    var away = notebook.given(fork, another_answer(edit rng, fork.topic))
    for opened in questions_shown(away, original).filter(it => not shown.has(it)) {
      away.write(opened, another_answer(edit rng, opened.topic))
    }

    expect almanac(away.given(fork, first), original) == before
  }
}

fn with_cosmos(is_gap_closed: Answer, pinches: Answer) -> (Plan, List<Chapter>, Text) {
  changes: List<Given> = [
    ("white_sunflower", :substitute, :flower("cosmos")),
    ("white_sunflower", :staggers, is_gap_closed),
    ("cosmos", :pinches, pinches),
  ]
  almanac(sample_with(changes), original)
}

test "a substitute's answers count only while its gap is open" {
  expect with_cosmos(:no, :yes).0 != with_cosmos(:no, :no).0
  expect with_cosmos(:yes, :yes) == with_cosmos(:yes, :no)
}
