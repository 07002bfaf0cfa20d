// The changes to a flower's answers that remedies and offers try, and what they cost.
import ./flowers { Flower }
import ./notebook { Notebook }
import ./plans { Plan }
import ./questions { Answer, Topic, about, most_sowings }

pub type Change =
  | sow_once
  | stagger(sowings: Int, gap: Int)
  | use_cooler
  | skip_cooler
  | use_tunnel
  | leave_tunnel
  | pinch
  | skip_pinching
  | pick_often

pub fn Change.answers(self) -> List<(Topic, Answer)> {
  match self {
    :sow_once => [(:staggers, :no)]
    :stagger(sowings, gap) => [
      (:staggers, :yes),
      (:sowings, :number(sowings)),
      (:sowing_gap, :number(gap)),
    ]
    :use_cooler => [(:in_cooler, :yes)]
    :skip_cooler => [(:in_cooler, :no)]
    :use_tunnel => [(:in_tunnel, :yes)]
    :leave_tunnel => [(:in_tunnel, :no)]
    :pinch => [(:pinches, :yes)]
    :skip_pinching => [(:pinches, :no)]
    :pick_often => [(:picking, :picking(:often))]
  }
}

// Writes its answers, and returns false if the change isn't open to her.
pub fn Change.make(self, edit notebook: Notebook, flower: Flower) -> Bool {
  for (topic, answer) in @answers() {
    if not notebook.asks(about(flower, topic)) { return false }
    notebook.write(about(flower, topic), answer)
  }

  true
}

// Fewer sowings come first. Each follows on as the last one ends, or else overlaps it by half.
pub fn sowing_changes(flower: Flower) -> List<Change> {
  var changes: List<Change> = [:sow_once]
  for sowings in 2..=most_sowings {
    for gap in [Int(flower.days_in_bloom), flower.days_in_bloom / 2] {
      changes.push(:stagger(sowings, allowed_gap(gap)))
    }
  }

  changes
}

pub fn allowed_gap(gap: Int) -> Int {
  :number(closest, furthest, _, _) = Topic.sowing_gap.kind else panic("a gap is a number")
  gap.clamp(closest, furthest)
}

// What the other flowers lose when this one gains. Its substitute counts, for the stems that would
// still be needed of it.
pub fn stems_lost(before: Plan, after: Plan, flower: Flower, gained: Int) -> Int {
  var lost = 0
  for at, request in before.requests {
    var due = request.promised()
    if request.crops().any(crop => crop.flower.id == flower.id) {
      due += min(gained, request.shortfall())
    }

    lost += max(0, due - after.requests[at].promised())
  }

  lost
}
