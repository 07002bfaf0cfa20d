import test_tabs { css, open_tab }
import ./views/steps { open_sample, turn_to }

with test_tabs

test "the page opens at its cover" {
  tab = open_tab("/")
  expect tab.texts(css("h1")) == ["Flowers for a Fixed Date"]
  expect tab.count(css(".bouquet .blossom")) == 16
}

test "the pages turn, and Back and a reload keep their place" {
  tab = open_tab("/")
  tab.click("Begin the interview")
  tab.click("Next: Frosts and losses")
  tab.reload()
  expect tab.texts(css("h1")) == ["Frosts and losses"]
  tab.back()
  expect tab.texts(css("h1")) == ["The wedding"]
}

test "the sample has a chapter for each flower, and her own wedding has none yet" {
  tab = open_tab("/")
  tab.click("See a sample wedding")
  expect tab.texts(css("nav a:has(.sprig) .name")) == [
    "Lisianthus", "Ivory sunflower", "Zinnia", "China aster", "Peony", "Café dahlia",
    "Mountain mint",
  ]
  tab.click("Go to my own wedding")
  expect tab.count(css("nav .sprig")) == 0
}

test "an address that has no page shows the cover" {
  expect open_tab("/?page=flower-triffid").is_visible("Begin the interview")
}

test "a page opens at its top, with the focus on its heading" {
  tab = open_sample("Three seasons")
  tab.resize(1280, 500)
  tab.click("Next: Sowing calendar")
  expect tab.bounding_box(css("h1")).y > 0.0
  expect tab.is_focused(css("h1"))
}

test "every page fits a phone" {
  set_time_limit(2m)
  tab = open_sample("The wedding")
  tab.resize(360, 740)
  while tab.count(css("#next-page")) == 1 {
    tab.click(css("#next-page"))
    expect not tab.overflows_horizontally(css("html"))
  }

  tab.click("Contents")
  turn_to(tab, "The catalog")
  expect not tab.overflows_horizontally(css("html")) and not tab.is_visible("The almanac")
}
