import test_tabs { css, open_tab }

with test_tabs

test "the page opens at its cover" {
  tab = open_tab("/")
  expect tab.texts(css("h1")) == ["Flowers for a Fixed Date"]
  expect tab.count(css(".bouquet .blossom")) == 16
}

test "the pages turn, and Back and a reload keep their place" {
  tab = open_tab("/")
  tab.click("Begin the interview")
  tab.click("Next: Frosts and losses")
  tab.reload()
  expect tab.texts(css("h1")) == ["Frosts and losses"]
  tab.back()
  expect tab.texts(css("h1")) == ["The wedding"]
}

test "the sample has a chapter for each flower, and her own wedding has none yet" {
  tab = open_tab("/")
  tab.click("See a sample wedding")
  expect tab.texts(css("nav a:has(.sprig) .name")) == [
    "Lisianthus", "Ivory sunflower", "Zinnia", "China aster", "Peony", "Café dahlia",
    "Mountain mint",
  ]
  tab.click("Go to my own wedding")
  expect tab.count(css("nav .sprig")) == 0
}

test "an address that has no page shows the cover" {
  expect open_tab("/?page=flower-triffid").is_visible("Begin the interview")
}
