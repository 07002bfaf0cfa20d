import test_tabs { css, open_tab }

with test_tabs

test "the page opens at its cover" {
  tab = open_tab("/")
  expect tab.texts(css("h1")) == ["Flowers for a Fixed Date"]
  expect tab.count(css(".bouquet .blossom")) == 16
}
