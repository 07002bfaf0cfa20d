// How a season's weddings are listed: their names, and what each has still to answer.
import unicode
import ./chapters { Chapter, chapters_of }
import ./days { Day }
import ./diary { Diary, WeddingId }
import ./farm { day_for, words_for }
import ./flowers { Flower }
import ./plans { Plan, requested_flowers }
import ./questions { about }

// `couple` is what her own pages call the wedding, and `unfinished` has the chapters that it has
// still to answer.
pub data Wedding {
  key id: WeddingId,
  couple: Text,
  day: Day?,
  wanted: Int,
  unfinished: List<Chapter>,
}

pub fn weddings_in(diary: Diary, catalog: [Flower], plans: [Plan?]) -> List<Wedding> {
  weddings = List.filled_by(diary.size(), turn => {
    notebook = diary.notebook(turn)
    Wedding {
      id: diary.id_at(turn),
      couple: words_for(notebook, :couple) else "Couple {turn + 1}",
      day: day_for(notebook, :wedding_date),
      wanted: requested_flowers(notebook, catalog).sum(it => notebook.number(about(it, :stems))),
      unfinished: chapters_of(notebook, catalog, plans[turn])
        .filter(it => not it.unanswered.is_empty()),
    }
  })

  // The almanac knows a wedding only by its couple, so those who share a name are numbered.
  names = weddings.map(wedding => unicode.name_key(wedding.couple))
  List.filled_by(weddings.size, turn => {
    wedding = weddings[turn]
    is_shared = names.count(name => name == names[turn]) > 1
    if is_shared {
      Wedding { ..wedding, couple: "{wedding.couple} ({turn + 1})" }
    } else {
      wedding
    }
  })
}

// The plans that no unanswered question can change, which stop before the first unfinished wedding.
pub fn settled_plans(weddings: [Wedding], plans: [Plan?]) -> List<Plan> {
  count = weddings.find_where(wedding => not wedding.unfinished.is_empty()) else weddings.size
  plans[..count].map(plan => plan else panic("a finished wedding has its dates, frosts and beds"))
}
