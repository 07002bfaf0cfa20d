// A page of the sample stays the sample's, and one of hers stays hers.
import test_tabs { BrowserTab, css, open_tab }
import ../rules/helpers { ann, couple, season_of, wanting }
import ./steps { answers, fill_in, open_season, reopen, turn_to }

with test_tabs

const hers =
  season_of([], [ann + wanting("zinnia", 200), couple("Bea", 9, 11) + wanting("zinnia", 30)])

fn is_the_samples(tab: BrowserTab) -> Bool { tab.count(css(".sample-notice")) == 1 }

fn go_to_the_sample(tab: BrowserTab) {
  tab.click("Flowers for a Fixed Date")
  tab.click("See a sample wedding")
}

test "Back to a page of the sample changes the sample, and its address opens it in a new tab" {
  tab = open_season(hers, "Ann", "Zinnia")
  go_to_the_sample(tab)
  turn_to(tab, "Zinnia")
  tab.click("Go to my own wedding")
  tab.back()
  expect is_the_samples(tab) and answers(tab)[0] == "80 stems"

  reopen(tab, "They would like")
  fill_in(tab, "10")
  other = open_tab(tab.address())
  expect is_the_samples(other) and answers(other)[0] == "10 stems"

  tab.click("Go to my own wedding")
  expect tab.texts(css(".letter li")) == ["Zinnia, apricot 200 stems"]
}

test "Back from the sample to a page of her own opens her own" {
  tab = open_season(hers, "Ann", "Zinnia")
  go_to_the_sample(tab)
  for _ in 0..2 { tab.back() }
  expect not is_the_samples(tab) and answers(tab)[0] == "200 stems"
}

test "an old bookmark opens her own season, even in a tab that has the sample" {
  (address, stems) =
    each(("/?page=flower-zinnia", "200 stems"), ("/?page=flower-zinnia&wedding=1", "30 stems"))
  tab = open_season(hers, "Ann", "Zinnia")
  go_to_the_sample(tab)
  tab.visit(address)
  expect not is_the_samples(tab) and answers(tab)[0] == stems
}
