import test_tabs { BrowserTab, css }
import ./steps { fill_in, open_sample, turn_to }

with test_tabs

fn sample_with_new_sedum() -> BrowserTab {
  tab = open_sample("The couple’s wishes")
  tab.click(css(".gallery button", text: "Autumn sedum"))
  turn_to(tab, "Autumn sedum")
  fill_in(tab, "10")
  for answer in ["No", "Yes"] { tab.click(answer) }
  tab
}

test "every map draws a new perennial, and says that it stays" {
  tab = sample_with_new_sedum()
  turn_to(tab, each("Free beds", "Cooler and tunnel", "Bed lengths"))
  orchard = ".bed:nth-child(2) .planting"
  expect tab.count(css(orchard)) == 3
  expect tab.texts(css(`.planting[style*="left: 20%"][style*="width: 52.5%"]`)) == ["Autumn sedum"]
  expect tab.attribute(css("{orchard}:nth-child(1)"), "data-tip")
    == "China aster: 8 feet, Jun 29 to Oct 3"
  expect tab.attribute(css("{orchard}:nth-child(2)"), "data-tip")
    == "Autumn sedum: 21 feet, goes in on Apr 14 and stays"
}
