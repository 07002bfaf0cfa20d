// Dates that are typed a key at a time, and so pass through others on the way.
import random
import test_tabs { BrowserTab, css }
import time
import ../rules/days { date_of, day_of }
import ../rules/helpers { ann, anns_zinnias, couple, season_of, wanting, with_beds }
import ../rules/questions { FarmDate, FreeBed, Question, Topic }
import ./steps { answers, open_season, reopen, saved_wedding, go_to }
import ./wording { wording_of }

with test_tabs

const free_from = "Free from, bed 1"

// The keys begin at the month. "x" is a Backspace, and "<" and ">" move between the date's parts.
fn type_over(tab: BrowserTab, field: Str, keys: Str) {
  _ = tab.bounding_box(field)  // Only Chromium has a date field's parts.
  tab.focus(field)
  for key in keys.chars {
    tab.press(match key {
      'x' => "backspace"
      '<' => "left"
      '>' => "right"
      else => "{key}"
    })
  }
}

fn open_a_late_bed() -> BrowserTab {
  bed = FreeBed { name: "Bed", feet: 100, free_from: date_of(day_of(2027, 7, 15)) }
  diary = season_of(with_beds([bed]), [couple("Ann", 9, 4) + wanting("zinnia", 80)])
  tab = open_season(diary, "Ann", "Free beds")
  reopen(tab, "Free beds")
  tab
}

test "a bed is free from the date that she types, or stays as it was if there's no such date" {
  set_time_limit(2m)
  (keys, bed, promised, goes_in) = each(
    ("06312027", "0 of 100 feet used, free from Jul 15", 0, ""),
    ("06302027", "53 of 100 feet used, free from Jun 30", 80, "Jun 30"),
    ("x>x>x<<04<x", "53 of 100 feet used", 80, "Jun 18"),
    ("x>x>x", "53 of 100 feet used", 80, "Jun 18"),
  )
  tab = open_a_late_bed()
  type_over(tab, free_from, keys)
  go_to(tab, "Three seasons")
  tab.reload()
  expect tab.texts(css(".verdict")) == ["You can promise {promised} of 80 stems"]
  go_to(tab, "Bed lengths")
  expect tab.texts(css(".bed small")) == [bed]
  expect tab.texts(css("tbody td:nth-child(5)")).join("") == goes_in
}

test "a mistyped wedding day or start stays as it was, and a real one is kept without Next" {
  set_time_limit(2m)
  (topic, keys, wedding) = each(
    ("Wedding day", "09312027", "Saturday, September 18, 2027"),
    ("Sowing can start", "02302027", "Saturday, September 18, 2027"),
    ("Wedding day", "10022027", "Saturday, October 2, 2027"),
  )
  tab = open_season(season_of([], [anns_zinnias]), "Ann", "The wedding")
  reopen(tab, topic)
  type_over(tab, css("#answer"), keys)
  go_to(tab, "Free beds")
  go_to(tab, "The wedding")
  expect answers(tab)[1..3] == [wedding, "Monday, February 1, 2027"]
}

fn saved_date(tab: BrowserTab, topic: Topic) -> FarmDate? {
  match try saved_wedding(tab).counted(Question { topic }) {
    :date(date) => date
    :beds([bed]) => bed.free_from
    else => panic("it has no date")
  }
}

// These pass through real dates, and many then leave a day, a year or a part that won't do.
const key_runs: List<Text> = [
  "06302027", "06312027", "02292028", "02292027", "12012200", "12012201", "01011999", "070420277",
  "070427", "04", "x", ">x", "x>x>x", "1130",
]

test "whatever she types, she's left with the date that the field takes, or else the one before" {
  set_time_limit(3m)
  topic = each(Topic.wedding_date, :start_date, :beds)
  has_a_date = each(false, true)
  bed = FreeBed {
    name: "Bed",
    feet: 9,
    free_from: if has_a_date { FarmDate.of(date_of(21_000)) } else { none },
  }

  wedding = ann.filter(((_, given, _)) => has_a_date or given != topic)
  diary = season_of(with_beds([bed]), [wedding])
  (page, field) = if topic == :beds {
    ("Free beds", free_from)
  } else {
    ("The wedding", css("#answer"))
  }

  tab = open_season(diary, "Ann", page)

  var rng = random.stream(Int(topic), if has_a_date { 1 } else { 0 })
  for round in 0..6 {
    if tab.count(css("[type=date]")) == 0 { reopen(tab, wording_of(Question { topic }).label) }
    before = saved_date(tab, topic)
    var keys = List.filled_by(2, _ => key_runs[rng.below(key_runs.size)])

    // The first round ends in a slip, so that one is tried where there was no date before.
    if round == 0 { keys.push("07042027x") }
    type_over(tab, field, keys.map(run => "<<{run}").join(""))

    held = time.Date.parse(tab.value(field)).map(date => FarmDate.of(date)) else none
    is_emptied = tab.value(field) == "" and tab.count(css("[type=date]:invalid")) == 0
    match rng.below(3) {
      0 => tab.focus("Next")
      1 => tab.reload()
      else => {
        go_to(tab, "Frosts and losses")
        tab.back()
      }
    }

    expect saved_date(tab, topic) == if held is not none or is_emptied { held } else { before }
  }
}

test "Next refuses a slip" {
  tab = open_a_late_bed()
  type_over(tab, free_from, each("06312027", "063020277"))
  tab.click("Next")
  expect tab.is_visible("Which beds can you give to your weddings?")
}

test "a field that loses a slip goes back to the date from before" {
  tab = open_a_late_bed()
  type_over(tab, free_from, "06312027")
  tab.click("Add a bed")
  tab.type("Feet long, bed 2", "10")
  expect tab.value(free_from) == "2027-07-15"
  tab.click("Next")
  expect tab.texts(css(".bed small"))[0].ends_with("free from Jul 15")
}

test "a slip after emptying the field doesn't free the bed" {
  tab = open_a_late_bed()
  type_over(tab, free_from, "x>x>x<<" + each("06312027", "04"))
  if each(false, true) { tab.reload() } else { go_to(tab, "Bed lengths") }
  expect tab.texts(css(".bed small")) == ["0 of 100 feet used, free from Jul 15"]
}

test "a slip in the first date that she gives leaves nothing saved for it" {
  diary = season_of([], [ann.filter(((_, topic, _)) => topic != :wedding_date)])
  tab = open_season(diary, "Ann", "The wedding")
  type_over(tab, css("#answer"), "09182027")
  expect saved_date(tab, :wedding_date) == FarmDate.of(date_of(day_of(2027, 9, 18)))

  tab.press("backspace")
  expect saved_wedding(tab) == diary.notebook(0) and tab.is_focused(css("#answer"))
}
