// The book's pages, and their addresses. Those are in the query, so that any file host can serve
// them.
import router
import ./book

// The almanac's pages, which follow the chapters.
pub table Section | title: Str        | covers_the_season: Bool {
  seasons         | "Three seasons"   | false
  calendar        | "Sowing calendar" | true
  seeds           | "Seed order"      | true
  lengths         | "Bed lengths"     | true
  letter          | "The letter"      | false
}

pub data Stop { key id: Text, title: Text }

// The cover's id is empty.
pub live current = router.query("page") else ""

pub live in_order = book.contents.map(chapter => Stop { id: chapter.id, title: chapter.title })
  + Section.all.map(section => Stop { id: section.name, title: section.title })

// A page, with this wedding open.
pub fn address_in(wedding: Str, id: Str) -> Href {
  if wedding == "" { "?page={id}" } else { "?page={id}&wedding={wedding}" }
}

pub fn address(id: Str) -> Href { address_in(book.wedding.id, id) }

pub fn turn_to_in(wedding: Str, id: Str) { router.push(address_in(wedding, id)) }

pub fn turn_to(id: Str) { turn_to_in(book.wedding.id, id) }

// The page that's this many further on, or back.
pub fn neighbor(id: Str, step: Int) -> Stop? {
  at = try @in_order.find_where(stop => stop.id == id)
  @in_order.get(at + step)
}
