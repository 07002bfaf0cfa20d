// The table of contents, which is down the side of the book, or behind a button on a phone.
import icons { Icon }
import router
import widgets/dialog
import ../book
import ../pages { PageId, Section }
import ../rules/chapters { Chapter }
import ./drawings { Sprig }

pub view Contents() {
  var is_unfolded = false

  task fold_at_each_page {
    restart on pages.current

    @is_unfolded = false
  }

  <header class="contents" class.unfolded={@is_unfolded}>
    <a class="title" href={pages.address(:cover)}>"Flowers " <i>"for a"</i> " Fixed Date"</a>
    <button class="fold" aria-expanded={@is_unfolded} on.click={@is_unfolded = not @is_unfolded}>
      "Contents"
    </button>
    <nav aria-label="Contents">
      <Entry page={:season}><span class="name">"The season"</span></Entry>
      <h2 class="open-wedding">{book.wedding.couple}</h2>
      for chapter in book.contents if chapter.subject is :part(:wedding) {
        <ChapterEntry chapter={chapter}/>
      }
      <h2>"The farm"</h2>
      for chapter in book.contents if chapter.subject is :part(:frosts | :beds | :shelter) {
        <ChapterEntry chapter={chapter}/>
      }
      <h2>"Their flowers"</h2>
      for chapter in book.contents if chapter.subject is :part(:order) | :flower(_) {
        <ChapterEntry chapter={chapter}/>
      }
      if book.contents.all(chapter => chapter.subject is :part(_)) {
        <p>"Each flower that they ask for gets a chapter."</p>
      }
      <h2>"The almanac"</h2>
      for section in Section.all {
        <Entry page={:section(section)}><span class="name">{section.title}</span></Entry>
      }
      <footer>
        <Entry page={:catalog}><span class="name">"The catalog"</span></Entry>
        <button class="plain" on.click={ask_to_start_over()}>
          if book.shows_sample { "Reset the sample" } else { "Start over" }
        </button>
      </footer>
    </nav>
  </header>
}

view Entry(page: PageId, children: view()) {
  <a href={pages.address(page)} aria-current={if pages.current == page { "page" }}>
    children()
  </a>
}

view ChapterEntry(chapter: Chapter) {
  <Entry page={:chapter(chapter.id)}>
    if chapter.subject is :flower(flower) { <Sprig flower={flower}/> }
    <span class="name">{chapter.title}</span>
    if chapter.unanswered.is_empty() and missing_stems(chapter) > 0 {
      <span class="mark short">"{missing_stems(chapter).with_commas()} short"</span>
    } else if chapter.unanswered.is_empty() {
      <span class="mark" role="img" aria-label="answered"><Icon name={icons.check}/></span>
    }
  </Entry>
}

// What the couple asked for of a chapter's flower, and will get neither of it nor of a substitute.
fn missing_stems(chapter: Chapter) -> Int {
  :flower(flower) = chapter.subject else return 0
  request = book.plan?.request_with(flower.id) else return 0
  if request.crop.flower.id == flower.id { request.shortfall() } else { 0 }
}

action ask_to_start_over() {
  skip if running

  title = if book.shows_sample {
    "Put the sample back as it came?"
  } else {
    "Erase all your answers?"
  }

  var detail = "The catalog stays as it is."
  if book.weddings.size > 1 and not book.shows_sample {
    detail = "That includes the farm’s, and all {book.weddings.size} weddings. {detail}"
  }

  if await dialog.confirm(title, detail: detail, accept: "Yes, start over", is_destructive: true) {
    book.start_over()
    router.push(pages.address(:cover))
  }
}
