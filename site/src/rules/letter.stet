// The letter to the couple.
import ./crops { Crop }
import ./days
import ./farm { words_for }
import ./flowers { Flower, FlowerId }
import ./harvest { has_in_every_year }
import ./notebook { Notebook, a_chapter_is_left_alone }
import ./phrases { Unit, in_stems }
import ./plans { Plan, Request, only_these_answers_matter }
import ./questions { Answer, Question, Topic, about }

part proofs/letter

pub data Promise { flower: Flower, stems: Int }

// The letter's list has a line for each crop that's sure of any stems, and for nothing else.
pub fn promises(crops: [Crop]) -> List<Promise> {
  claim every promise in result {
    any crop in crops {
      crop.flower == promise.flower
        and 0 < promise.stems <= crop.wanted
        and has_in_every_year(crop.own.free, promise.stems - crop.shared_stems())
    }
  }

  // Each is listed for all that it's sure of, even if it falls short.
  claim every crop in crops {
    if crop.promised() > 0 {
      result.has(Promise { flower: crop.flower, stems: crop.promised() })
    }
  }

  claim every id: FlowerId {
    result.count(promise => promise.flower.id == id) <= crops.count(crop => crop.flower.id == id)
  }

  var listed = List<Promise>()
  for crop in crops {
    stems = crop.promised()
    if stems > 0 { listed.push(Promise { flower: crop.flower, stems }) }
  }

  listed
}

pub data Letter {
  greeting: Text,
  opening: Text,
  promises: List<Promise>,
  paragraphs: List<Text>,
  farewell: Text,
  signature: Text,
}

pub fn Letter.of(plan: Plan, couple: Str, grower: Str) -> Letter {
  claim result.promises == promises(plan.crops())

  // Each line's stems are there in every year from early to late, on plants that are sown in time
  // and have ground.
  claim every promise in result.promises {
    any crop in plan.crops() {
      crop.flower == promise.flower
        and has_in_every_year(crop.own.free, promise.stems - crop.shared_stems())
        and crop.is_grown_on(plan.farm, plan.layout)
    }
  }

  claim every id: FlowerId {
    result.promises.count(promise => promise.flower.id == id) <= 1
  }

  promised = promises(plan.crops())
  total = promised.sum(promise => promise.stems)
  day = days.long(plan.farm.wedding)
  var paragraphs = plan.requests.filter_map(request => regret(request))
  if total > 0 { paragraphs.push(assurance(plan)) }

  offer = if total == 0 {
    "I am sorry to say that I cannot promise any stems for {day}."
  } else {
    "For {day}, I can promise you {in_stems(total)}:"
  }

  Letter {
    greeting: "Dear {couple},",
    opening: "Thank you for asking me to grow the flowers for your wedding. {offer}",
    promises: promised,
    paragraphs,
    farewell: "With every good wish,",
    signature: grower,
  }
}

pub fn signed_letter(plan: Plan, notebook: Notebook) -> Letter {
  Letter.of(plan, words_for(notebook, :couple) else "", words_for(notebook, :grower) else "")
}

// What the couple are told about a flower that they can't have in full.
fn regret(request: Request) -> Text? {
  crop = request.crop
  if crop.shortfall() == 0 { return none }

  sure = if crop.promised() == 0 {
    "I cannot be sure of any"
  } else {
    "I can only be sure of {crop.promised().with_commas()}"
  }

  var words = "You asked for {in_stems(crop.wanted)} of {crop.flower.name}, and {sure}."
  if request.substitute is some(other) and other.promised() > 0 {
    words.add(" {other.flower.name}, in {other.flower.color.name}, will stand in")
    words.add(" for {other.promised().with_commas()} of them.")
  }

  words
}

fn assurance(plan: Plan) -> Text {
  swing = Unit.days.counting(plan.farm.swing)
  "I have counted only what will be ready whether the season runs {swing} early, {swing} late "
    + "or anywhere between, and have set aside {plan.farm.loss_percent} in every hundred for the "
    + "weather and the beetles."
}

// The letter as plain text, for an email.
pub fn Letter.plain(self) -> Text {
  list = @promises.map(it => "  {it.flower.name} ({it.flower.color.name}): {in_stems(it.stems)}")
  var parts: List<Text> = [@greeting, @opening]
  if not list.is_empty() { parts.push(list.join("\n")) }
  parts.extend(@paragraphs)
  parts.push("{@farewell}\n{@signature}")
  parts.join("\n\n")
}
