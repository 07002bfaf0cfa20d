import ../book
import ../rules/chapters { Chapter }
import ./interview { Interview }
import ./leaf { Leaf }

pub view ChapterPage(chapter: Chapter) {
  live number = (book.contents.find_where(other => other.id == chapter.id) else 0) + 1

  <Leaf
    id={chapter.id}
    rubric="Chapter {@number}"
    title={chapter.title}
    is_finished={chapter.unanswered.is_empty()}
  >
    <div class="spread">
      <Interview chapter={chapter}/>
    </div>
  </Leaf>
}
