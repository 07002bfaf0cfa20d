import ../book
import ../rules/chapters { Chapter }
import ../rules/questions { Question, Topic }
import ./interview { Interview }
import ./leaf { Leaf }
import ./order_field { Gallery }

pub view ChapterPage(chapter: Chapter) {
  var chosen: Topic? = none
  live number = (book.contents.find_where(other => other.id == chapter.id) else 0) + 1

  <Leaf
    id={chapter.id}
    rubric="Chapter {@number}"
    title={chapter.title}
    is_finished={chapter.unanswered.is_empty()}
  >
    <div class="spread">
      <Interview chapter={chapter} chosen={edit @chosen}/>
      <div class="facing">
        if chapter.subject is :part(:order) {
          <Gallery
            on.keep={
              @chosen = :order
              book.answer(Question { topic: :order }, value)
            }
          />
        }
      </div>
    </div>
  </Leaf>
}
