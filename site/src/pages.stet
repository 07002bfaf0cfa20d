// The book's pages, and their addresses. Those are in the query, so that any file host can serve
// them.
import router
import ./book
import ./rules/chapters { Part, chapter_id }
import ./rules/diary { WeddingId, original_id }
import ./rules/flowers { Flower }

// The almanac's pages, which follow the chapters. `id` is what their addresses call them.
pub table Section | id: Str    | title: Str        | covers_the_season: Bool {
  blooms          | "seasons"  | "Three seasons"   | false
  calendar        | "calendar" | "Sowing calendar" | true
  seeds           | "seeds"    | "Seed order"      | true
  lengths         | "lengths"  | "Bed lengths"     | true
  letter          | "letter"   | "The letter"      | false
}

pub type PageId = cover | season | catalog | section(Section) | chapter(Text)

pub fn PageId.of_part(part: Part) -> PageId { :chapter(part.name) }

pub fn PageId.of_flower(flower: Flower) -> PageId { :chapter(chapter_id(flower)) }

// What an address calls a page.
fn PageId.in_query(self) -> Text {
  match self {
    :cover => ""
    :season => "season"
    :catalog => "catalog"
    :section(section) => section.id
    :chapter(id) => id
  }
}

const fixed_pages: List<PageId> =
  [PageId.cover, :season, :catalog] + Section.all.map(section => PageId.section(section))

// Any other name is taken for a chapter's, which the open wedding may not have.
fn page_named(name: Str) -> PageId {
  fixed_pages.first_where(page => page.in_query() == name) else :chapter(name)
}

pub live current = router.query("page").map(name => page_named(name)) else :cover

// A page of the sample or of her own season. If no wedding is named, that season's first is open.
pub fn full_address(is_sample: Bool, wedding: WeddingId?, page: PageId) -> Href {
  name = page.in_query()
  if wedding is some(id) and id != original_id {
    return if is_sample {
      "?season=sample&page={name}&wedding={id}"
    } else {
      "?page={name}&wedding={id}"
    }
  }

  if is_sample { "?season=sample&page={name}" } else { "?page={name}" }
}

// A page of the open wedding.
pub fn address(page: PageId) -> Href { full_address(book.shows_sample, book.wedding.id, page) }

pub data Stop { page: PageId, title: Text }

live in_order = book.contents.map(it => Stop { page: :chapter(it.id), title: it.title })
  + Section.all.map(it => Stop { page: :section(it), title: it.title })

// The page that's this many further on, or back.
pub fn neighbor(page: PageId, step: Int) -> Stop? {
  at = try @in_order.find_where(stop => stop.page == page)
  @in_order.get(at + step)
}
