// The plans for a season's weddings. The first booked is the first served.
import unicode
import ./beds { Stretch }
import ./chapters { Chapter, chapters_of }
import ./days { Day }
import ./diary { Diary, WeddingId }
import ./farm { day_for, words_for }
import ./flowers { Flower, FlowerId }
import ./plans { Plan }
import ./questions { about }

// There's one for each wedding, in booking order. A wedding that has no plan yet takes nothing.
pub fn plans_for(diary: Diary, flowers: [Flower]) -> List<Plan?> {
  claim never panics
  claim terminates
  claim result.size == diary.size()

  var plans = List<Plan?>()
  for place in 0..diary.size() {
    plans.push(Plan.of(diary.notebook(place), flowers, earlier: plans))
  }

  plans
}

// `couple` is what her own pages call the wedding, and `unfinished` has the chapters that it has
// still to answer.
pub data Wedding { key id: WeddingId, couple: Text, day: Day?, unfinished: List<Chapter> }

pub fn weddings_in(diary: Diary, flowers: [Flower], plans: [Plan?]) -> List<Wedding> {
  weddings = List.filled_by(diary.size(), place => {
    notebook = diary.notebook(place)
    Wedding {
      id: diary.id_at(place),
      couple: words_for(notebook, :couple) else "Couple {place + 1}",
      day: day_for(notebook, :wedding_date),
      unfinished: chapters_of(notebook, flowers, plans[place])
        .filter(it => not it.unanswered.is_empty()),
    }
  })

  // The almanac knows a wedding only by its couple, so those who share a name are numbered.
  names = weddings.map(wedding => unicode.name_key(wedding.couple))
  List.filled_by(weddings.size, place => {
    wedding = weddings[place]
    is_shared = names.count(name => name == names[place]) > 1
    if is_shared {
      Wedding { ..wedding, couple: "{wedding.couple} ({place + 1})" }
    } else {
      wedding
    }
  })
}

// The plans that no unanswered question can change, which stop before the first unfinished wedding.
pub fn settled_plans(weddings: [Wedding], plans: [Plan?]) -> List<Plan> {
  count = weddings.find_where(wedding => not wedding.unfinished.is_empty()) else weddings.size
  plans[..count].map(plan => plan else panic("a finished wedding has its dates, frosts and beds"))
}

// The perennials that are in some wedding, and that she has said she has or hasn't got.
pub fn known_perennials(diary: Diary, plans: [Plan?]) -> List<FlowerId> {
  var known = List<FlowerId>()
  for place, found in plans {
    plan = found else continue
    notebook = diary.notebook(place)
    for crop in plan.crops() {
      if notebook.counted(about(crop.flower, :is_established)) is not none {
        known.push(crop.flower.id)
      }
    }
  }

  known
}

// A stretch, with the place of the wedding that has it, and the day that its sowing first flowers.
pub data Plot { place: Size, stretch: Stretch, flower: Flower, opening: Day }

pub fn plots_in(plans: [Plan?]) -> List<Plot> {
  var plots = List<Plot>()
  for place, found in plans {
    plan = found else continue
    for stretch in plan.layout.stretches {
      crop = plan.crop_of(stretch.tenant.flower) else panic("a stretch has no crop")
      opening = crop.harvest.bloom.openings[stretch.tenant.sowing]
      plots.push(Plot { place, stretch, flower: crop.flower, opening })
    }
  }

  plots
}
