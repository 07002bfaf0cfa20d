import test_tabs { css, open_tab }
import ./steps { answers, open_sample, reopen, go_to }

with test_tabs

test "flowers are added by name or by picture, and can be put in order" {
  tab = open_tab("/?page=order")
  expect tab.is_disabled("Next")
  tab.click(css(".gallery button", text: "Peony"))
  tab.type("Add a flower", "cafe")
  tab.press("enter")
  expect tab.texts(css(".wish")) == ["Peony", "Café dahlia"]

  tab.focus(css(".open-question li:first-child button:not(.ghost)"))
  for key in ["space", "down", "space"] { tab.press(key) }
  expect tab.texts(css("nav a:has(.sprig) .name")) == ["Café dahlia", "Peony"]
}

test "a flower that's dropped and added again has its answers back" {
  tab = open_sample("The couple’s wishes")
  reopen(tab, "Their wishes")
  tab.click("Remove Peony")
  expect tab.count(css("nav .sprig")) == 5

  tab.click(css(".gallery button", text: "Peony"))
  expect tab.count(css("nav .sprig")) == 7
  go_to(tab, "Peony")
  expect answers(tab) == ["30 stems", "Yes", "5 years", "24 plants", "Yes"]
}
