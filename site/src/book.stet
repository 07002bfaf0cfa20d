// What the page knows. Only the answers and the catalog are saved, and the rest follows from them.
import locale
import storage
import time
import ./rules/catalog
import ./rules/chapters { chapter_id, chapters_of }
import ./rules/diary { Diary }
import ./rules/plans { Plan }
import ./rules/questions { Answer, Question }
import ./rules/sample
import ./rules/flowers { Flower }

pub var today = locale.local_date(Clock.now()) else time.date(Clock.now())

// The sample has a diary of its own, so that trying answers there can't spoil her season.
live own_slot = storage.slot("wedding", Diary())
live sample_slot = storage.slot("sample", sample_season(@today))
live showing_slot = storage.slot("shows-sample", false, area: :session)
live catalog_slot = storage.slot("catalog", catalog.original)

pub live shows_sample = @showing_slot.value
live diary = if @shows_sample { @sample_slot.value } else { @own_slot.value }
pub live answers = @diary.notebook(0)
pub live has_begun = @own_slot.value != Diary()
pub live flowers = @catalog_slot.value
pub live is_unreadable = @own_slot.is_unreadable or @catalog_slot.is_unreadable
pub live plan = Plan.of(@answers, @flowers)
pub live contents = chapters_of(@answers, @flowers, @plan)
pub live unfinished = @contents.filter(chapter => not chapter.unanswered.is_empty())

fn sample_season(date: time.Date) -> Diary {
  Diary.of(sample.wedding(if date.month <= 6 { date.year } else { date.year + 1 }))
}

pub fn show_sample(is_shown: Bool) { @showing_slot.set(is_shown) }

pub fn answer(question: Question, given: Answer) {
  if @shows_sample {
    @sample_slot.change(it => it.write("", question, given))
  } else {
    @own_slot.change(it => it.write("", question, given))
  }
}

// Erases the wedding that's open, or puts the sample back as it came.
pub fn start_over() {
  if @shows_sample { @sample_slot.set(sample_season(@today)) } else { @own_slot.set(Diary()) }
}

// Whether her own wedding has a chapter for this flower, even while the sample is open.
pub fn is_in_own_wedding(flower: Flower) -> Bool {
  own = @own_slot.value.notebook(0)
  chapters_of(own, @flowers, Plan.of(own, @flowers)).any(it => it.id == chapter_id(flower))
}

pub fn save_flower(flower: Flower) { @catalog_slot.change(it => catalog.put(edit it, flower)) }

// Her answers about the flower stay in the notebook, in case it's put back.
pub fn remove_flower(id: Str) {
  @catalog_slot.change(it => it.retain(flower => flower.id != id))
}

// The flowers that she has added are left alone.
pub fn restore_catalog() {
  @catalog_slot.change(it => {
    for flower in catalog.original { catalog.put(edit it, flower) }
  })
}
