// The notebook has every answer that one wedding goes by, and decides which of them count.
import json { Json }
import ./flowers { Flower, FlowerId }
import ./questions { Answer, Question, Topic, about }

data Entry is Json { topic: Topic, flower: FlowerId? }

// The answers are private, so other files can only get at one through `counted`.
pub type Notebook { answers: Map<Entry, Answer> }

pub Notebook is Json

pub fn Notebook.new() -> Notebook { Notebook { answers: Map() } }

fn entry_for(question: Question) -> Entry {
  Entry { topic: question.topic, flower: question.flower?.id }
}

pub fn Notebook.write(edit self, question: Question, answer: Answer) {
  claim @answers.get(entry_for(question)) == answer
  claim (old self).differs_only_at(self, question)
  claim every entry, earlier in old @answers {
    entry == entry_for(question) or @answers.get(entry) == earlier
  }

  @answers[entry_for(question)] = answer
}

// The notebook as it would be after this answer.
pub fn Notebook.given(self, question: Question, answer: Answer) -> Notebook {
  var changed = self
  changed.write(question, answer)
  changed
}

// This notebook's answers about its wedding, with the other's about the farm.
pub fn Notebook.on_farm(self, farm: Notebook) -> Notebook {
  claim every entry: Entry {
    result.answers.get(entry)
      == if entry.topic.is_the_farms() { farm.answers.get(entry) } else { @answers.get(entry) }
  }

  var answers = copy @answers
  answers.retain((entry, _) => not entry.topic.is_the_farms())
  for entry, answer in farm.answers {
    if entry.topic.is_the_farms() { answers[entry] = answer }
  }

  Notebook { answers }
}

// This is none if the question is unanswered, or is on a branch that she has left.
pub fn Notebook.counted(self, question: Question) -> Answer? {
  claim if not @asks(question) { result is none }

  answer = try @answers.get(entry_for(question))
  if @asks(question) and question.topic.takes(answer) { answer } else { none }
}

pub fn Notebook.says_yes(self, question: Question) -> Bool { @counted(question) is some(:yes) }

// The number that counts, or else the usual one.
pub fn Notebook.number(self, question: Question) -> Int {
  require question.topic.kind is :number(_, _, _, _)
  claim never panics
  claim question.topic.takes(:number(result))

  if @counted(question) is some(:number(number)) { return number }
  :number(_, _, usual, _) = question.topic.kind else panic("this question doesn't take a number")
  usual
}

// Whether the answers so far lead to this question.
pub fn Notebook.asks(self, question: Question) -> Bool {
  match question.flower {
    some(flower) => @has_chapter(flower.id) and @asks_about(flower, question.topic)
    none => match question.topic {
      :cooler_days => @wrote_yes(:has_cooler)
      :tunnel_feet | :tunnel_shelter | :tunnel_lead => @wrote_yes(:has_tunnel)
      else => true
    }
  }
}

fn Notebook.asks_about(self, flower: Flower, topic: Topic) -> Bool {
  habit = flower.habit
  match topic {
    :stems | :substitute => @requested().has(flower.id)
    :staggers => habit == :single_cut
    :sowings | :sowing_gap => habit == :single_cut and @wrote_yes(:staggers, flower: flower.id)
    :pinches | :picking => habit == :repeat
    :is_established => habit == :perennial
    :plant_age | :plant_count =>
      habit == :perennial and @wrote_yes(:is_established, flower: flower.id)
    :pulls => habit != :perennial
    :in_tunnel => habit != :perennial and @wrote_yes(:has_tunnel)
    :in_cooler => flower.gains_from_cooler() and @wrote_yes(:has_cooler)
    else => false
  }
}

fn Notebook.wrote_yes(self, topic: Topic, flower: FlowerId? = none) -> Bool {
  @answers.get(Entry { topic, flower }) is some(:yes)
}

fn Notebook.has_chapter(self, id: Str) -> Bool {
  @requested().any(request => request == id or @wrote_substitute(request, id))
}

fn Notebook.wrote_substitute(self, request: Str, id: Str) -> Bool {
  entry = Entry { topic: :substitute, flower: request }
  @answers.get(entry) is some(:flower(substitute)) and substitute == id
}

// The flowers that the couple asked for, in the order that they get their pick of the beds.
pub fn Notebook.requested(self) -> List<FlowerId> {
  if @answers.get(Entry { topic: :order, flower: none }) is some(:flowers(ids)) { ids } else { [] }
}

// The catalog has one flower for each id, so two questions never disagree about a flower.
spec fn agree(first: Question, second: Question) -> Bool {
  first.flower?.id != second.flower?.id or first.flower == second.flower
}

pub proof fn an_answer_counts(notebook: Notebook, question: Question, answer: Answer) {
  require notebook.asks(question) and question.topic.takes(answer)
  claim notebook.given(question, answer).counted(question) == answer
}

// Whatever is written on an abandoned branch, the same questions are asked and the same answers
// count.
pub proof fn abandoned_answers_have_no_effect(
  notebook: Notebook,
  abandoned: Question,
  answer: Answer,
  other: Question,
) {
  require not notebook.asks(abandoned) and agree(abandoned, other)
  claim notebook.given(abandoned, answer).asks(other) == notebook.asks(other)
  claim notebook.given(abandoned, answer).counted(other) == notebook.counted(other)
}

// If she changes an answer and then changes it back, every answer counts as it did.
pub proof fn answers_return_intact(
  notebook: Notebook,
  fork: Question,
  first: Answer,
  detour: Answer,
  other: Question,
) {
  require notebook.counted(fork) == first
  claim notebook.given(fork, detour).given(fork, first).counted(other) == notebook.counted(other)
}

pub spec fn Notebook.differs_only_at(self, other: Notebook, question: Question) -> Bool {
  every entry: Entry {
    entry == entry_for(question) or @answers.get(entry) == other.answers.get(entry)
  }
}

// A flower's answers are affected only by those in its own chapter, and by the choice that made it
// a substitute for `wanted`.
pub proof fn a_chapter_is_left_alone(
  notebook: Notebook,
  other: Notebook,
  changed: Question,
  wanted: Flower,
  flower: Flower,
  topic: Topic,
) {
  spec choice = about(wanted, :substitute)
  spec stays_open = notebook.requested().has(flower.id)
    or (notebook.counted(choice) == Answer.flower(flower.id)
      and entry_for(choice) != entry_for(changed))
  spec is_elsewhere = changed.flower is some(its)
    and (its.id != flower.id or (changed.topic == :substitute and topic != :substitute))

  require notebook.differs_only_at(other, changed)

  claim if (stays_open and is_elsewhere)
      or (not notebook.asks(changed) and agree(changed, about(flower, topic))) {
    other.counted(about(flower, topic)) == notebook.counted(about(flower, topic))
  }
}
