import ../book
import ../rules/chapters { Chapter }
import ../rules/questions { Answer, Question, Topic }
import ./farm_figures { BedsFigure, FrostFigure, Invitation }
import ./flower_page { CropReport, Portrait, PullSwitch }
import ./interview { Interview }
import ./leaf { Leaf }
import ./order_field { Gallery }
import ./shortfall { Shortfall }

pub view ChapterPage(chapter: Chapter) {
  var chosen: Topic? = none
  live number = (book.contents.find_where(other => other.id == chapter.id) else 0) + 1

  fn change_order(order: Answer) {
    @chosen = :order
    book.answer(Question { topic: :order }, order)
  }

  <Leaf
    page={:chapter(chapter.id)}
    rubric="Chapter {@number}"
    title={chapter.title}
    is_finished={chapter.unanswered.is_empty()}
  >
    <div class="spread">
      <div>
        if chapter.subject is :flower(flower) { <Portrait flower={flower}/> }
        <Interview chapter={chapter} chosen={edit @chosen}/>
        if chapter.subject is :flower(flower) { <PullSwitch flower={flower}/> }
      </div>
      <div class="facing">
        match chapter.subject {
          :flower(flower) => <CropReport
            flower={flower}
            is_answered={chapter.unanswered.is_empty()}
          />
          :part(:order) => <Gallery on.keep={change_order(value)}/>
          :part(:wedding) => <Invitation/>
          :part(:frosts) => <FrostFigure/>
          :part(:beds) | :part(:shelter) => <BedsFigure/>
        }
      </div>
    </div>
    if chapter.subject is :flower(flower) and chapter.unanswered.is_empty() {
      <Shortfall flower={flower}/>
    }
  </Leaf>
}
