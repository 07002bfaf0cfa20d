import test_tabs { css, open_tab, wait }
import ./steps { attributes, fill_in, open_sample, reopen, go_to }

with test_tabs

// Each sowing has 188 plants, which give 10.03 stems a day after losses. Of the five cutting days,
// an ordinary year has both sowings on each, and the other years have only one.
test "two sowings of asters are drawn and counted in each season" {
  tab = open_sample("China aster")
  expect tab.texts(css(".verdict")) == ["You can promise 50 of 50 stems"]
  expect tab.texts(css(".track-label")) == ["Early", "Ordinary", "Late"]
  expect tab.texts(css(".track-note")) == ["50 stems", "100 stems", "50 stems"]
  expect tab.texts(css(".figures dd")) == ["May 18", "376", "32 feet"]
  expect attributes(tab, ".track:nth-child(2) .bloom", "aria-label")
    == ["Aug 29 to Sep 12", "Sep 5 to Sep 19"]
  expect attributes(tab, ".track:nth-child(4) .bloom", "aria-label")
    == ["Sep 12 to Sep 26", "Sep 19 to Oct 3"]

  // The figure has the 45 days from August 25.
  expect tab.count(css(`.track:nth-child(2) .bloom[style*="left: 8.89%"][style*="width: 33.33%"]`))
    == 1
  expect tab.count(css(`.cutting[style*="left: 42.22%"][style*="width: 11.11%"]`)) == 1
  expect tab.count(css(`.wedding-day[style*="left: 53.33%"]`)) == 1
  expect tab.texts(css(`.tick[style*="left: 15.56%"]`)) == ["Sep 1"]
}

// With two cutting days they'd need 80 feet, and only 64 are free by June.
test "without the cooler the asters need more plants, and with it they're as they were" {
  tab = open_sample("China aster")
  for (has_cooler, plants, stems) in [("No", "768", "40"), ("Yes", "376", "50")] {
    go_to(tab, "Cooler and tunnel")
    reopen(tab, "A cooler")
    tab.click(has_cooler)
    go_to(tab, "China aster")
    expect tab.texts(css(".figures dd"))[1] == plants
    expect tab.texts(css(".verdict strong")) == [stems]
  }
}

test "an early frost takes the zinnias from an October wedding" {
  tab = open_sample("The wedding")
  reopen(tab, "Wedding day")
  fill_in(tab, "2027-10-09")
  go_to(tab, "Zinnia")
  expect tab.texts(css(".track-note")) == ["a gap", "in time", "in time"]
  expect tab.texts(css(".verdict strong")) == ["0"] and tab.count(css(".frosted")) == 3
}

test "a flower's chapter says what's missing if the farm isn't known yet" {
  tab = open_tab("/?page=order")
  tab.click(css(".gallery button", text: "Peony"))
  go_to(tab, "Peony")
  tab.click("Go to those questions")
  expect tab.texts(css("h1")) == ["The wedding"]
}

// The figure has the 78 days from August 9. An early frost takes the five from October 3.
test "only the days after the frost are hatched" {
  hatching = css(`.track:nth-child(2) .frosted[style*="left: 70.51%"][style*="width: 6.41%"]`)
  expect open_sample("Zinnia").count(hatching) == 1
}

test "a band's dates can be had from the keyboard" {
  tab = open_sample("China aster")
  tab.focus(css("li:last-child .closed-question"))
  tab.press("tab")
  expect tab.is_focused("Pull them after the wedding")
  tab.press("tab")
  wait(1s)
  expect tab.texts(css("[role=tooltip]")) == ["Aug 29 to Sep 12"]
}
