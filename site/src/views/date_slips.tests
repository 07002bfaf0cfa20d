// Dates that are typed a key at a time, and so pass through others on the way.
import test_tabs { BrowserTab, css }
import ../rules/days { date_of, day_of }
import ../rules/helpers { ann, couple, season_of, wanting }
import ../rules/questions { FreeBed }
import ./steps { answers, open_season, reopen, turn_to }

with test_tabs

const free_from = "Free from, bed 1"

// The keys begin at the month. Each "<" is a Backspace, and each ">" moves on to the next part.
fn type_over(tab: BrowserTab, field: Str, keys: Str) {
  _ = tab.bounding_box(field)  // Only Chromium has a date field's parts.
  tab.focus(field)
  for key in keys.chars {
    tab.press(match key {
      '<' => "backspace"
      '>' => "right"
      else => "{key}"
    })
  }
}

fn open_a_late_bed() -> BrowserTab {
  bed = FreeBed { name: "Bed", feet: 100, free_from: date_of(day_of(2027, 7, 15)) }
  diary = season_of([("", :beds, :beds([bed]))], [couple("Ann", 9, 4) + wanting("zinnia", 80)])
  tab = open_season(diary, "Ann", "Free beds")
  reopen(tab, "Free beds")
  tab
}

test "a bed is free from the date that she types, or stays as it was if there's no such date" {
  set_time_limit(2m)
  (keys, bed, promised, goes_in) = each(
    ("06312027", "0 of 100 feet used, free from Jul 15", 0, ""),
    ("06302027", "53 of 100 feet used, free from Jun 30", 80, "Jun 30"),
    ("<><><", "53 of 100 feet used", 80, "Jun 18"),
  )
  tab = open_a_late_bed()
  type_over(tab, free_from, keys)
  turn_to(tab, "Three seasons")
  tab.reload()
  expect tab.texts(css(".verdict")) == ["You can promise {promised} of 80 stems"]
  turn_to(tab, "Bed lengths")
  expect tab.texts(css(".bed small")) == [bed]
  expect tab.texts(css("tbody td:nth-child(5)")).join("") == goes_in
}

test "a mistyped wedding day or start stays as it was, and a real one is kept without Next" {
  set_time_limit(2m)
  (topic, keys, wedding) = each(
    ("Wedding day", "09312027", "Saturday, September 18, 2027"),
    ("Sowing can start", "02302027", "Saturday, September 18, 2027"),
    ("Wedding day", "10022027", "Saturday, October 2, 2027"),
  )
  tab = open_season(season_of([], [ann + wanting("zinnia", 80)]), "Ann", "The wedding")
  reopen(tab, topic)
  type_over(tab, css("#answer"), keys)
  turn_to(tab, "Free beds")
  turn_to(tab, "The wedding")
  expect answers(tab)[1..3] == [wedding, "Monday, February 1, 2027"]
}
