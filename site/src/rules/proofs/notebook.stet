// What the claims in notebook.stet mean, and what else is proved of it.
part of notebook

// The catalog has one flower for each id, so two questions never disagree about a flower.
spec fn agree(first: Question, second: Question) -> Bool {
  first.flower?.id != second.flower?.id or first.flower == second.flower
}

pub proof fn an_answer_counts(notebook: Notebook, question: Question, answer: Answer) {
  require notebook.asks(question) and question.topic.takes(answer)
  claim notebook.given(question, answer).counted(question) == answer
}

// Whatever is written on an abandoned branch, the same questions are asked and the same answers
// count.
pub proof fn abandoned_answers_have_no_effect(
  notebook: Notebook,
  abandoned: Question,
  answer: Answer,
  other: Question,
) {
  require not notebook.asks(abandoned) and agree(abandoned, other)
  claim notebook.given(abandoned, answer).asks(other) == notebook.asks(other)
  claim notebook.given(abandoned, answer).counted(other) == notebook.counted(other)
}

// If she changes an answer and then changes it back, every answer counts as it did.
pub proof fn answers_return_intact(
  notebook: Notebook,
  fork: Question,
  first: Answer,
  detour: Answer,
  other: Question,
) {
  require notebook.counted(fork) == first
  claim notebook.given(fork, detour).given(fork, first).counted(other) == notebook.counted(other)
}

pub spec fn Notebook.differs_only_at(self, other: Notebook, question: Question) -> Bool {
  every entry: Entry {
    entry == entry_for(question) or @answers.get(entry) == other.answers.get(entry)
  }
}

// The rest are lemmas, which only help the proofs.

// A flower's answers are affected only by those in its own chapter, and by the choice that made it
// a substitute for `wanted`.
pub proof fn a_chapter_is_left_alone(
  notebook: Notebook,
  other: Notebook,
  changed: Question,
  wanted: Flower,
  flower: Flower,
  topic: Topic,
) {
  spec choice = about(wanted, :substitute)
  spec stays_open = notebook.requested().has(flower.id)
    or (notebook.counted(choice) == Answer.flower(flower.id)
      and entry_for(choice) != entry_for(changed))
  spec is_elsewhere = changed.flower is some(its)
    and (its.id != flower.id or (changed.topic == :substitute and topic != :substitute))

  require notebook.differs_only_at(other, changed)

  claim if (stays_open and is_elsewhere)
      or (not notebook.asks(changed) and agree(changed, about(flower, topic))) {
    other.counted(about(flower, topic)) == notebook.counted(about(flower, topic))
  }
}
