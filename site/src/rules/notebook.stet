// The notebook has every answer that one wedding goes by, and decides which of them count.
import json { Json }
import ./flowers { Flower, FlowerId }
import ./questions { Answer, Question, Topic, about }

part proofs/notebook

data Entry is Json { topic: Topic, flower: FlowerId? }

// The answers are private, so other files can only get at one through `counted`.
pub type Notebook { answers: Map<Entry, Answer> }

pub Notebook is Json

pub fn Notebook.new() -> Notebook { Notebook { answers: Map() } }

fn entry_for(question: Question) -> Entry {
  Entry { topic: question.topic, flower: question.flower?.id }
}

// With no answer, it leaves the question as if she had never answered it.
pub fn Notebook.write(edit self, question: Question, answer: read Answer?) {
  claim @answers.get(entry_for(question)) == answer
  claim (old self).differs_only_at(self, question)
  claim every entry, earlier in old @answers {
    entry == entry_for(question) or @answers.get(entry) == earlier
  }

  match answer {
    some(given) => @answers[entry_for(question)] = given
    none => _ = @answers.swap_remove(entry_for(question))
  }
}

// The notebook as it would be after this answer.
pub fn Notebook.given(self, question: Question, answer: Answer) -> Notebook {
  var changed = self
  changed.write(question, answer)
  changed
}

// This notebook's answers about its wedding, with the other's about the farm.
pub fn Notebook.on_farm(self, farm: Notebook) -> Notebook {
  claim every entry: Entry {
    result.answers.get(entry)
      == if entry.topic.is_the_farms() { farm.answers.get(entry) } else { @answers.get(entry) }
  }

  var answers = copy @answers
  answers.retain((entry, _) => not entry.topic.is_the_farms())
  for entry, answer in farm.answers {
    if entry.topic.is_the_farms() { answers[entry] = answer }
  }

  Notebook { answers }
}

// This is none if the question is unanswered, or is on a branch that she has left.
pub fn Notebook.counted(self, question: Question) -> Answer? {
  claim if not @asks(question) { result is none }

  answer = try @answers.get(entry_for(question))
  if @asks(question) and question.topic.takes(answer) { answer } else { none }
}

pub fn Notebook.says_yes(self, question: Question) -> Bool { @counted(question) is some(:yes) }

// The number that counts, or else the usual one.
pub fn Notebook.number(self, question: Question) -> Int {
  require question.topic.kind is :number(_, _, _, _)
  claim never panics
  claim question.topic.takes(:number(result))

  if @counted(question) is some(:number(number)) { return number }
  :number(_, _, usual, _) = question.topic.kind else panic("this question doesn't take a number")
  usual
}

// Whether the answers so far lead to this question.
pub fn Notebook.asks(self, question: Question) -> Bool {
  match question.flower {
    some(flower) => @has_chapter(flower.id) and @asks_about(flower, question.topic)
    none => match question.topic {
      :cooler_days => @wrote_yes(:has_cooler)
      :tunnel_feet | :tunnel_shelter | :tunnel_lead => @wrote_yes(:has_tunnel)
      else => true
    }
  }
}

fn Notebook.asks_about(self, flower: Flower, topic: Topic) -> Bool {
  habit = flower.habit
  match topic {
    :stems | :substitute => @requested().has(flower.id)
    :staggers => habit == :single_cut
    :sowings | :sowing_gap => habit == :single_cut and @wrote_yes(:staggers, flower: flower.id)
    :pinches | :picking => habit == :repeat
    :is_established => habit == :perennial
    :plant_age | :plant_count =>
      habit == :perennial and @wrote_yes(:is_established, flower: flower.id)
    :pulls => habit != :perennial
    :in_tunnel => habit != :perennial and @wrote_yes(:has_tunnel)
    :in_cooler => flower.gains_from_cooler() and @wrote_yes(:has_cooler)
    else => false
  }
}

fn Notebook.wrote_yes(self, topic: Topic, flower: FlowerId? = none) -> Bool {
  @answers.get(Entry { topic, flower }) is some(:yes)
}

fn Notebook.has_chapter(self, id: Str) -> Bool {
  @requested().any(request => request == id or @wrote_substitute(request, id))
}

fn Notebook.wrote_substitute(self, request: Str, id: Str) -> Bool {
  entry = Entry { topic: :substitute, flower: request }
  @answers.get(entry) is some(:flower(substitute)) and substitute == id
}

// The flowers that the couple asked for, in the order that they get their pick of the beds.
pub fn Notebook.requested(self) -> List<FlowerId> {
  if @answers.get(Entry { topic: :order, flower: none }) is some(:flowers(ids)) { ids } else { [] }
}
