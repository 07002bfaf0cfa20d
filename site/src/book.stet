// What the page knows. Only the answers and the catalog are saved, and the rest follows from them.
import locale
import router
import storage
import time
import ./rules/catalog { original, put_flower }
import ./rules/chapters { chapter_id, chapters_of }
import ./rules/diary { Diary, Turn, WeddingId }
import ./rules/flowers { Flower }
import ./rules/offers { known_perennials }
import ./rules/questions { Answer, Question }
import ./rules/removal { Upset, upsets_without }
import ./rules/sample
import ./rules/season { plans_for }
import ./rules/weddings { Wedding, settled_plans, weddings_in }

pub var today = locale.local_date(Clock.now()) else time.date(Clock.now())

// The sample has a diary of its own, so that trying answers there can't spoil her season.
live own_slot = storage.slot("wedding", Diary())
live sample_slot = storage.slot("sample", sample_season(@today))
live catalog_slot = storage.slot("catalog", original)

// Only the address says whose season is open, so that Back, a reload and a new tab all keep to it.
pub live shows_sample = router.query("season") == "sample"
live diary = if @shows_sample { @sample_slot.value } else { @own_slot.value }
pub live has_begun = @own_slot.value != Diary()
pub live catalog = @catalog_slot.value
pub live is_unreadable = @own_slot.is_unreadable or @catalog_slot.is_unreadable
pub live plans = plans_for(@diary, @catalog)
pub live weddings = weddings_in(@diary, @catalog, @plans)
pub live settled = settled_plans(@weddings, @plans)
pub live perennials = known_perennials(@diary, @plans)

// The rest are the open wedding's. The address says which that is, or else it's the first.
pub live turn = named_turn() else 0
pub live wedding = @weddings[@turn]
pub live answers = @diary.notebook(@turn)
pub live plan = @plans[@turn]
pub live earlier = List.filled_by(@turn, turn => @plans[turn])
pub live contents = chapters_of(@answers, @catalog, @plan)
pub live unfinished = @wedding.unfinished

fn named_turn() -> Turn? { @diary.turn_of(try router.query("wedding")) }

fn sample_season(date: time.Date) -> Diary {
  Diary.of(sample.wedding(if date.month <= 6 { date.year } else { date.year + 1 }))
}

// A chore or a stretch names its couple only if there are several weddings.
pub fn couple_at(turn: Turn) -> Text? {
  if @weddings.size > 1 { @weddings.get(turn)?.couple } else { none }
}

fn change_diary(change: pure fn(edit Diary)) {
  if @shows_sample { @sample_slot.change(change) } else { @own_slot.change(change) }
}

// Giving none takes her answer back.
pub fn answer(question: Question, given: read Answer?) {
  id = @wedding.id
  change_diary(it => it.write(id, question, given))
}

pub fn add_wedding(id: WeddingId) { change_diary(it => it.add(id)) }

// What removing a wedding would change of the other weddings' sowings and plantings so far.
pub fn upsets_if_removed(id: WeddingId) -> List<Upset> {
  upsets_without(@diary, @catalog, @diary.turn_of(id) else return [], @today.day_number())
}

pub fn remove_wedding(id: WeddingId) { change_diary(it => it.remove(id)) }

// Erases her whole season, or puts the sample back as it came.
pub fn start_over() {
  if @shows_sample { @sample_slot.set(sample_season(@today)) } else { @own_slot.set(Diary()) }
}

// The first wedding of her own that has a question unanswered, even while the sample is open.
pub fn own_unfinished_wedding() -> Wedding? {
  own = @own_slot.value
  weddings_in(own, @catalog, plans_for(own, @catalog))
    .first_where(it => not it.unfinished.is_empty())
}

// Whether any wedding of her own has a chapter for this flower, even while the sample is open.
pub fn is_in_own_wedding(flower: Flower) -> Bool {
  own = @own_slot.value
  for turn, plan in plans_for(own, @catalog) {
    chapters = chapters_of(own.notebook(turn), @catalog, plan)
    if chapters.any(it => it.id == chapter_id(flower)) { return true }
  }

  false
}

pub fn save_flower(flower: Flower) { @catalog_slot.change(it => put_flower(edit it, flower)) }

// Her answers about the flower stay in the notebook, in case it's put back.
pub fn remove_flower(id: Str) {
  @catalog_slot.change(it => it.retain(flower => flower.id != id))
}

// The flowers that she has added are left alone.
pub fn restore_catalog() {
  @catalog_slot.change(it => {
    for flower in original { put_flower(edit it, flower) }
  })
}
