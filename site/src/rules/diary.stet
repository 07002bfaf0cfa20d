// The diary has a season's answers: the farm's, which are given once, and each wedding's own.
import json { Json }
import ./notebook { Notebook }
import ./questions { Answer, Question }

// A season's first wedding has the empty id.
pub type WeddingId = Text

// A wedding's position in booking order.
pub type Turn = Size

data Booking is Json { id: WeddingId, answers: Notebook }

// The weddings are in booking order.
pub type Diary { farm: Notebook, weddings: List<Booking> } where not weddings.is_empty()

pub Diary is Json {
  is_saved = true
  version = 2

  // The page used to save the notebook of just one wedding.
  fn upgrade(take old: Notebook) -> Diary { Diary.of(old) }
}

pub fn Diary.new() -> Diary { Diary.of(Notebook()) }

// A season of one wedding.
pub fn Diary.of(notebook: Notebook) -> Diary {
  claim never panics
  claim result.size() == 1 and result.notebook(0) == notebook

  only = Booking { id: "", answers: notebook.on_farm(Notebook()) }
  Diary { farm: Notebook().on_farm(notebook), weddings: [only] }
}

pub fn Diary.size(self) -> Size { @weddings.size }

pub fn Diary.id_at(self, turn: Turn) -> WeddingId { @weddings[turn].id }

pub fn Diary.turn_of(self, id: Str) -> Turn? { @weddings.find_where(wedding => wedding.id == id) }

// The answers that one wedding goes by, which are its own and the farm's.
pub fn Diary.notebook(self, turn: Turn) -> Notebook {
  require turn < @size()

  @weddings[turn].answers.on_farm(@farm)
}

// Another tab may have removed the wedding, and then its own answers have nowhere to go.
pub fn Diary.write(edit self, id: Str, question: Question, answer: Answer) {
  claim if not question.topic.is_the_farms() {
    @agrees_with(old self, old @turn_of(id) else @size())
  }

  if question.topic.is_the_farms() {
    @farm.write(question, answer)
  } else if @turn_of(id) is some(turn) {
    @weddings[turn].answers.write(question, answer)
  }
}

pub fn Diary.add(edit self, id: Str) {
  claim @size() == old @size() + 1 and @agrees_with(old self, old @size())

  @weddings.push(Booking { id, answers: Notebook() })
}

// The only wedding can't be removed.
pub fn Diary.remove(edit self, id: Str) {
  claim @agrees_with(old self, old @turn_of(id) else @size())

  if @size() > 1 and @turn_of(id) is some(turn) { _ = @weddings.remove(turn) }
}

// Whether two diaries have the same answers about the farm, and about their first `count` weddings.
pub spec fn Diary.agrees_with(self, other: Diary, count: Int) -> Bool {
  count <= @size()
    and count <= other.size()
    and identical(@farm, other.farm)
    and every turn in 0..count { identical(@weddings[turn], other.weddings[turn]) }
}

// No two weddings go by different answers about the farm, such as how many perennials she has.
pub proof fn there_is_one_farm(diary: Diary, first: Turn, second: Turn, question: Question) {
  require first < diary.size() and second < diary.size() and question.topic.is_the_farms()
  require diary.notebook(first).asks(question) and diary.notebook(second).asks(question)
  claim diary.notebook(first).counted(question) == diary.notebook(second).counted(question)
}
