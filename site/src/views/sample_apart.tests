// A page of the sample stays the sample's, and one of hers stays hers.
import random
import test_tabs { BrowserTab, css, open_tab }
import ../rules/helpers { ann, ann_and_bea, couple, season_of, wanting }
import ./steps { answers, fill_in, open_sample, open_season, reopen, go_to, go_to_wedding }

with test_tabs

const hers =
  season_of([], [ann + wanting("zinnia", 200), couple("Bea", 9, 11) + wanting("zinnia", 30)])

fn is_the_samples(tab: BrowserTab) -> Bool { tab.count(css(".sample-notice")) == 1 }

fn go_to_the_sample(tab: BrowserTab) {
  tab.click("Flowers for a Fixed Date")
  tab.click("See a sample wedding")
}

test "Back to a page of the sample changes the sample, and its address opens it in a new tab" {
  tab = open_season(hers, "Ann", "Zinnia")
  go_to_the_sample(tab)
  go_to(tab, "Zinnia")
  tab.click("Go to my own wedding")
  tab.back()
  expect is_the_samples(tab) and answers(tab)[0] == "80 stems"

  reopen(tab, "They would like")
  fill_in(tab, "10")
  other = open_tab(tab.address())
  expect is_the_samples(other) and answers(other)[0] == "10 stems"

  tab.click("Go to my own wedding")
  expect tab.texts(css(".letter li")) == ["Zinnia, apricot 200 stems"]
}

test "Back from the sample to a page of her own opens her own" {
  tab = open_season(hers, "Ann", "Zinnia")
  go_to_the_sample(tab)
  for _ in 0..2 { tab.back() }
  expect not is_the_samples(tab) and answers(tab)[0] == "200 stems"
}

test "an old bookmark opens her own season, even in a tab that has the sample" {
  (address, stems) =
    each(("/?page=flower-zinnia", "200 stems"), ("/?page=flower-zinnia&wedding=1", "30 stems"))
  tab = open_season(hers, "Ann", "Zinnia")
  go_to_the_sample(tab)
  tab.visit(address)
  expect not is_the_samples(tab) and answers(tab)[0] == stems
}

// `history` says of each page that the tab has been to whether it was the sample's.
test "however she comes to a page, it's the season's that it was, and changes no other" {
  set_time_limit(3m)
  var rng = random.new(each(0..4)), tab = open_season(hers, "Ann", "Zinnia")
  var history: List<Bool> = [false], at = 0, own_stems = 200, sample_stems = 80
  for stems in 101..=124 {
    is_sample = history[at]
    untouched = if is_sample { "wedding" } else { "sample" }
    saved = tab.stored(:local, untouched)
    var turned_to = List<Bool>()
    match rng.below(8) {
      0 | 1 if at > 0 => {
        tab.back()
        at -= 1
      }
      2 | 3 if at + 1 < history.size => {
        tab.forward()
        at += 1
      }
      4 if rng.below(2) == 0 => tab.reload()
      4 => {
        link = tab.attribute(css("nav a", showing: "Zinnia"), "href") else panic("it has none")
        tab.close()
        (tab, history, at) = (open_tab("/{link}"), [is_sample], 0)
      }
      5 | 6 if tab.texts(css("h1")) == ["Zinnia"] => {
        if tab.count(css("#answer")) == 0 { reopen(tab, "They would like") }
        fill_in(tab, "{stems}")
        if is_sample { sample_stems = stems } else { own_stems = stems }
      }
      else => if is_sample {
        tab.click("Go to my own wedding")
        go_to(tab, "Zinnia")
        turned_to = [false, false]
      } else {
        go_to(tab, "The season")
        go_to_the_sample(tab)
        go_to(tab, "Zinnia")
        turned_to = [false, false, true, true]
      }
    }

    if not turned_to.is_empty() {
      history = history[..at + 1] + turned_to
      at = history.size - 1
    }

    expect tab.stored(:local, untouched) == saved and is_the_samples(tab) == history[at]
    if tab.texts(css("h1")) == ["Zinnia"] {
      expect answers(tab)[0] == "{if history[at] { sample_stems } else { own_stems }} stems"
    }
  }
}

test "what she leaves half typed isn't saved in the season that Back returns to" {
  tab = open_season(hers, "Ann", "Zinnia")
  saved = tab.stored(:local, "wedding")
  go_to_the_sample(tab)
  go_to(tab, "Zinnia")
  reopen(tab, "They would like")
  tab.type(css("#answer"), "10")
  tab.set_allowed(:dialogs, true)
  for _ in 0..3 { tab.back() }
  expect answers(tab)[0] == "200 stems" and tab.stored(:local, "wedding") == saved
}

test "no link on a page of the sample leads out of it, whichever of its weddings is open" {
  set_time_limit(2m)
  tab = open_sample("The season")
  if each(false, true) { tab.click("Add a wedding") }
  for page in tab.texts(css("nav .name")) {
    go_to(tab, page)
    expect tab.count(css(`a[href*="season=sample"]`)) == tab.count(css("a"))
  }
}

test "the cover keeps her open wedding, and the way back from the sample opens her first" {
  tab = open_season(ann_and_bea, "Bea", "The letter")
  tab.click("Flowers for a Fixed Date")
  tab.click("Go on with my wedding")
  expect tab.texts(css(".greeting")) == ["Dear Bea,"]

  go_to_the_sample(tab)
  tab.click("Go to my own wedding")
  expect tab.texts(css(".greeting")) == ["Dear Ann,"]
}

test "an unknown wedding opens the first, and an unknown season is her own" {
  (address, greeting, is_sample) = each(
    ("/?page=letter&wedding=gone", "Dear Ann,", false),
    ("/?season=other&page=letter", "Dear Ann,", false),
    ("/?season=sample&page=letter&wedding=gone", "Dear Nora and Theo,", true),
  )
  tab = open_season(ann_and_bea, "Bea", "The letter")
  tab.visit(address)
  expect tab.texts(css(".greeting")) == [greeting] and is_the_samples(tab) == is_sample
  expect tab.count(css(".caution:not(:has(a))")) == 0
}

test "links have the addresses that bookmarks have always had" {
  set_time_limit(2m)
  tab = open_season(ann_and_bea, "Ann", "Three seasons")
  expect tab.address() == "/?page=seasons"
  go_to_wedding(tab, "Bea", "Zinnia")
  expect tab.address() == "/?page=flower-zinnia&wedding=1"
  tab.click("Flowers for a Fixed Date")
  expect tab.address() == "/?page=&wedding=1"
  tab.click("See a sample wedding")
  expect tab.address() == "/?season=sample&page=seasons"
  for (page, id) in [("The season", "season"), ("The catalog", "catalog"), ("Free beds", "beds")] {
    go_to(tab, page)
    expect tab.address() == "/?season=sample&page={id}"
  }
}
