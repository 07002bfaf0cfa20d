import site
import widgets/dialog
import widgets/toasts
import widgets/tooltips
import ./book
import ./pages { PageId }
import ./views/almanac { AlmanacPage }
import ./views/catalog_page { CatalogPage }
import ./views/chapter { ChapterPage }
import ./views/contents { Contents }
import ./views/cover { Cover, open_own_wedding }
import ./views/season_page { SeasonPage }

const config = site.Config { base: "./" }

claim before book.start_over() { dialog.confirm returned true }
claim before book.remove_wedding(_) { dialog.confirm returned true }
claim before book.restore_catalog() { dialog.confirm returned true }

view Page() {
  <div class="book light">
    <Contents/>
    <main>
      if book.shows_sample {
        <p class="sample-notice screen-only">
          if pages.current == :catalog {
            "The sample shares this catalog, so a change here changes your own wedding too. "
          } else {
            "This is the sample wedding. Change whatever you like. "
          }
          <button class="link" on.click={open_own_wedding()}>"Go to my own wedding"</button>
        </p>
      }
      if book.is_unreadable {
        <p class="caution screen-only" role="alert">
          "Your saved answers or catalog couldn’t be read, and have been set aside."
        </p>
      }
      <OpenPage page={pages.current} key={(pages.current, book.shows_sample, book.wedding.id)}/>
    </main>
    <dialog.ConfirmDialog/>
    <toasts.ToastList/>
    <tooltips.Tooltips/>
  </div>
}

view OpenPage(page: PageId) {
  match page {
    :cover => <Cover/>
    :season => <SeasonPage/>
    :catalog => <CatalogPage/>
    :section(section) => <AlmanacPage section={section}/>
    :chapter(id) => if book.contents.first_where(it => it.id == id) is some(found) {
      <ChapterPage chapter={found}/>
    } else {
      <Cover/>
    }
  }
}
