// What else is proved of letter.stet: that the letter, and the plan that it comes from, ignore
// abandoned answers and come back as they were.
part of letter

// The notebook can't tell when a gap has closed, but the plan can. So besides what isn't asked,
// this covers any flower that has no crop, and the choice of a substitute for one that isn't short.
spec fn is_abandoned(question: Question, notebook: Notebook, plan: Plan) -> Bool {
  (question.flower is not none or not notebook.asks(question))
    and every request in plan.requests { has_no_use_for(request, question, notebook) }
}

spec fn has_no_use_for(request: Request, question: Question, notebook: Notebook) -> Bool {
  flower = question.flower else return not notebook.asks(question)
  if flower.id == request.crop.flower.id {
    is_needless = question.topic == :substitute and request.crop.shortfall() == 0
    if flower != request.crop.flower or (notebook.asks(question) and not is_needless) {
      return false
    }
  }

  other = request.substitute?.flower else return true
  flower.id != other.id or (flower == other and not notebook.asks(question))
}

spec fn gives_the_same(
  other: Notebook,
  notebook: Notebook,
  catalog: [Flower],
  earlier: [Plan?],
  plan: Plan,
) -> Bool {
  Plan.of(other, catalog, earlier: earlier) == plan
    and signed_letter(plan, other) == signed_letter(plan, notebook)
}

// `other` may have any answer to the abandoned question, or none.
pub proof fn abandoned_answers_change_nothing(
  notebook: Notebook,
  other: Notebook,
  catalog: [Flower],
  earlier: [Plan?],
  plan: Plan,
  abandoned: Question,
) {
  require Plan.of(notebook, catalog, earlier: earlier) == plan
    and is_abandoned(abandoned, notebook, plan)
  require notebook.differs_only_at(other, abandoned)
  claim gives_the_same(other, notebook, catalog, earlier, plan)

  prove every topic: Topic {
    other.counted(Question { topic }) == notebook.counted(Question { topic })
  }

  prove every request in plan.requests { request.is_answered_alike(notebook, other) } by {
    a_request_is_left_alone(notebook, other, abandoned, request)
  }

  only_these_answers_matter(notebook, other, catalog, earlier, plan)
}

// She changes an answer, and changes it back.
pub proof fn the_plan_returns_intact(
  notebook: Notebook,
  away: Notebook,
  catalog: [Flower],
  earlier: [Plan?],
  plan: Plan,
  fork: Question,
  first: Answer,
) {
  require Plan.of(notebook, catalog, earlier: earlier) == plan and notebook.counted(fork) == first
  require notebook.differs_only_at(away, fork)
  claim if away.given(fork, first) returns back {
    gives_the_same(back, notebook, catalog, earlier, plan)
  }

  if away.given(fork, first) returns back {
    prove every question: Question { back.counted(question) == notebook.counted(question) }
    only_these_answers_matter(notebook, back, catalog, earlier, plan)
  }
}

// Before she changes it back, she answers a question on the other branch.
pub proof fn a_detour_leaves_no_trace(
  notebook: Notebook,
  away: Notebook,
  further: Notebook,
  catalog: [Flower],
  earlier: [Plan?],
  plan: Plan,
  fork: Question,
  first: Answer,
  on_the_way: Question,
) {
  require Plan.of(notebook, catalog, earlier: earlier) == plan and notebook.counted(fork) == first
  require notebook.differs_only_at(away, fork) and away.differs_only_at(further, on_the_way)
  require is_abandoned(on_the_way, notebook, plan)
  claim if further.given(fork, first) returns back {
    gives_the_same(back, notebook, catalog, earlier, plan)
  }

  if further.given(fork, first) returns back {
    abandoned_answers_change_nothing(notebook, back, catalog, earlier, plan, on_the_way)
  }
}

// The rest are lemmas, which only help the proofs.

proof fn a_request_is_left_alone(
  notebook: Notebook,
  other: Notebook,
  changed: Question,
  request: Request,
) {
  require notebook.differs_only_at(other, changed) and request.follows(notebook)
  require has_no_use_for(request, changed, notebook)
  claim request.is_answered_alike(notebook, other)

  wanted = request.crop.flower
  prove every topic: Topic {
    (topic == :substitute and request.crop.shortfall() == 0)
      or other.counted(about(wanted, topic)) == notebook.counted(about(wanted, topic))
  } by {
    a_chapter_is_left_alone(notebook, other, changed, wanted, wanted, topic)
  }

  if request.substitute?.flower is some(flower) {
    prove every topic: Topic {
      other.counted(about(flower, topic)) == notebook.counted(about(flower, topic))
    } by {
      a_chapter_is_left_alone(notebook, other, changed, wanted, flower, topic)
    }
  }
}
