// The diary has a season's answers: the farm's, which are given once, and each wedding's own.
import json { Json }
import ./notebook { Notebook }
import ./questions { Answer, Question }

part proofs/diary

pub type WeddingId = Text

// The id of the wedding that a season begins with. That one is first for as long as it's kept, so
// addresses leave it out.
pub const original_id: WeddingId = ""

// A wedding's position in booking order.
pub type Turn = Size

data Booking is Json { id: WeddingId, answers: Notebook }

// The weddings are in booking order.
pub type Diary { farm: Notebook, weddings: List<Booking> } where not weddings.is_empty()

pub Diary is Json {
  is_saved = true
  version = 2

  // The page used to save the notebook of just one wedding.
  fn upgrade(take old: Notebook) -> Diary { Diary.of(old) }
}

pub fn Diary.new() -> Diary { Diary.of(Notebook()) }

// A season of one wedding.
pub fn Diary.of(notebook: Notebook) -> Diary {
  claim never panics
  claim result.size() == 1 and result.notebook(0) == notebook

  only = Booking { id: original_id, answers: notebook.on_farm(Notebook()) }
  Diary { farm: Notebook().on_farm(notebook), weddings: [only] }
}

pub fn Diary.size(self) -> Size { @weddings.size }

pub fn Diary.id_at(self, turn: Turn) -> WeddingId { @weddings[turn].id }

pub fn Diary.turn_of(self, id: Str) -> Turn? { @weddings.find_where(wedding => wedding.id == id) }

// The answers that one wedding goes by, which are its own and the farm's.
pub fn Diary.notebook(self, turn: Turn) -> Notebook {
  require turn < @size()

  @weddings[turn].answers.on_farm(@farm)
}

// Another tab may have removed the wedding, and then its own answers have nowhere to go.
pub fn Diary.write(edit self, id: Str, question: Question, answer: read Answer?) {
  claim if not question.topic.is_the_farms() {
    @agrees_with(old self, old @turn_of(id) else @size())
  }

  if question.topic.is_the_farms() {
    @farm.write(question, answer)
  } else if @turn_of(id) is some(turn) {
    @weddings[turn].answers.write(question, answer)
  }
}

pub fn Diary.add(edit self, id: Str) {
  claim @size() == old @size() + 1 and @agrees_with(old self, old @size())

  @weddings.push(Booking { id, answers: Notebook() })
}

// The only wedding can't be removed.
pub fn Diary.remove(edit self, id: Str) {
  claim @agrees_with(old self, old @turn_of(id) else @size())

  if @size() > 1 and @turn_of(id) is some(turn) { _ = @weddings.remove(turn) }
}
