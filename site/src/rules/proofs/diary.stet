// What the claims in diary.stet mean, and what else is proved of it.
part of diary

// Whether two diaries have the same answers about the farm, and about their first `count` weddings.
pub spec fn Diary.agrees_with(self, other: Diary, count: Int) -> Bool {
  count <= @size()
    and count <= other.size()
    and identical(@farm, other.farm)
    and every turn in 0..count { identical(@weddings[turn], other.weddings[turn]) }
}

// No two weddings go by different answers about the farm, such as how many perennials she has.
pub proof fn there_is_one_farm(diary: Diary, first: Turn, second: Turn, question: Question) {
  require first < diary.size() and second < diary.size() and question.topic.is_the_farms()
  require diary.notebook(first).asks(question) and diary.notebook(second).asks(question)
  claim diary.notebook(first).counted(question) == diary.notebook(second).counted(question)
}
