// The book's pages, and their addresses. Those are in the query, so that any file host can serve
// them.
import router
import ./book

// The almanac's pages, which follow the chapters. `id` is what their addresses call them.
pub table Section | id: Str    | title: Str        | covers_the_season: Bool {
  blooms          | "seasons"  | "Three seasons"   | false
  calendar        | "calendar" | "Sowing calendar" | true
  seeds           | "seeds"    | "Seed order"      | true
  lengths         | "lengths"  | "Bed lengths"     | true
  letter          | "letter"   | "The letter"      | false
}

pub data Stop { key id: Text, title: Text }

// The cover's id is empty.
pub live current = router.query("page") else ""

pub live in_order = book.contents.map(chapter => Stop { id: chapter.id, title: chapter.title })
  + Section.all.map(section => Stop { id: section.id, title: section.title })

// A page of the sample or of her own season, with this wedding open.
fn full_address(is_sample: Bool, wedding: Str, id: Str) -> Href {
  match (is_sample, wedding) {
    (false, "") => "?page={id}"
    (false, _) => "?page={id}&wedding={wedding}"
    (true, "") => "?season=sample&page={id}"
    (true, _) => "?season=sample&page={id}&wedding={wedding}"
  }
}

pub fn address_in(wedding: Str, id: Str) -> Href { full_address(book.shows_sample, wedding, id) }

pub fn address(id: Str) -> Href { address_in(book.wedding.id, id) }

pub fn turn_to_in(wedding: Str, id: Str) { router.push(address_in(wedding, id)) }

pub fn turn_to(id: Str) { turn_to_in(book.wedding.id, id) }

// Turns to a page of the sample or of her own season. Unless a wedding is given, that's the open
// one's if she's already in that season, and otherwise the first's.
pub fn turn_to_season(is_sample: Bool, id: Str, wedding: Text? = none) {
  open: Text = if is_sample == book.shows_sample { book.wedding.id } else { "" }
  router.push(full_address(is_sample, wedding else open, id))
}

// The page that's this many further on, or back.
pub fn neighbor(id: Str, step: Int) -> Stop? {
  at = try @in_order.find_where(stop => stop.id == id)
  @in_order.get(at + step)
}
