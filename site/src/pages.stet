// The book's pages, and their addresses. Those are in the query, so that any file host can serve
// them.
import router
import ./book

// The almanac's pages, which follow the chapters.
pub table Section | title: Str {
  seasons         | "Three seasons"
  calendar        | "Sowing calendar"
  seeds           | "Seed order"
  lengths         | "Bed lengths"
  letter          | "The letter"
}

pub data Stop { key id: Text, title: Text }

// The cover's id is empty.
pub live current = router.query("page") else ""

pub live in_order = book.contents.map(chapter => Stop { id: chapter.id, title: chapter.title })
  + Section.all.map(section => Stop { id: section.name, title: section.title })

pub fn address(id: Str) -> Href { "?page={id}" }

pub fn turn_to(id: Str) { router.push(address(id)) }

// The page that's this many further on, or back.
pub fn neighbor(id: Str, step: Int) -> Stop? {
  at = try @in_order.find_where(stop => stop.id == id)
  @in_order.get(at + step)
}
