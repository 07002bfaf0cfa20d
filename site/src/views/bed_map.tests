import test_tabs { BrowserTab, css, wait }
import ./steps { fill_in, open_sample, go_to }

with test_tabs

fn sample_with_new_sedum() -> BrowserTab {
  tab = open_sample("The couple’s wishes")
  tab.click(css(".gallery button", text: "Autumn sedum"))
  go_to(tab, "Autumn sedum")
  fill_in(tab, "10")
  for answer in ["No", "Yes"] { tab.click(answer) }
  tab
}

test "every map draws a new perennial, and says that it stays" {
  tab = sample_with_new_sedum()
  go_to(tab, each("Free beds", "Cooler and tunnel", "Bed lengths"))
  orchard = ".bed:nth-child(2) .planting"
  expect tab.count(css(orchard)) == 3
  expect tab.texts(css(`.planting[style*="left: 20%"][style*="width: 52.5%"]`)) == ["Autumn sedum"]
  expect tab.attribute(css("{orchard}:nth-child(1)"), "data-tip")
    == "China aster: 8 feet, Jun 29 to Oct 3"
  expect tab.attribute(css("{orchard}:nth-child(2)"), "data-tip")
    == "Autumn sedum: 21 feet, goes in on Apr 14 and stays"
}

test "a new perennial is in its bed from the day that it goes in, and is never cleared" {
  tab = sample_with_new_sedum()
  go_to(tab, "Bed lengths")
  tab.click("Clear by")
  expect tab.texts(css("tbody td"))[36..]
    == ["Autumn sedum", "Orchard bed", "8–29 ft", "21", "Apr 14", "It stays"]

  tab.hover(css(".planting", text: "Autumn sedum"))
  wait(1s)
  expect tab.is_visible("Autumn sedum: 21 feet, goes in on Apr 14 and stays")

  expect tab.count(css(".absent")) == 0
  tab.type("Day to show", "-157")
  expect tab.texts(css(".planting:not(.absent), .walk strong")) == ["Autumn sedum", "Apr 14"]
  tab.type("Day to show", "-158")
  expect tab.count(css(".planting:not(.absent)")) == 0
}

test "the dahlias get the tubers that fit in what a new perennial leaves" {
  tab = sample_with_new_sedum()
  go_to(tab, "Sowing calendar")
  expect tab.is_visible("14 tubers in Orchard bed, 29–40 ft")
  go_to(tab, "Café dahlia")
  expect tab.texts(css(".figures dd")) == ["May 12", "13", "11 feet"]
  go_to(tab, "The letter")
  expect tab.texts(css(".letter li")).has("Café dahlia, blush 13 stems")
  expect tab.has_text(css(".opening"), "I can promise you 258 stems:")
}
