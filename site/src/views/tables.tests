// Every table shows all that's in it, without scrolling sideways.
import json
import random { Rng }
import test_tabs { BrowserTab, css }
import ../pages { Section }
import ../rules/catalog { original }
import ../rules/diary { Diary }
import ../rules/flowers { Flower }
import ../rules/helpers { Given, ann, couple, ordering, season_of, staggered, wanting, with_beds }
import ../rules/questions { FreeBed }
import ./steps { tab_with }

with test_tabs

fn open_table(diary: Diary, names: [Text], page: Str) -> BrowserTab {
  catalog = original.map(flower => match flower.id {
    "zinnia" => Flower { ..flower, name: names[0] }
    "scarlet_zinnia" => Flower { ..flower, name: names[1] }
    else => flower
  })

  tab = tab_with(diary, catalog: catalog)
  tab.visit("/?page={page}")
  if page == "catalog" { tab.type(css("[type=search]"), "Zinnia") }
  tab
}

fn two_zinnias(first: Int, second: Int) -> List<Given> {
  wanting("zinnia", first)
    + wanting("scarlet_zinnia", second)
    + ordering(["zinnia", "scarlet_zinnia"])
}

// What's cut off, spills out of its cell, or has to be scrolled to.
fn cut_off(tab: BrowserTab, width: Int) -> List<Text> {
  parts: List<Text> = ["html", ".data-table", "td", "tbody tr"]
  var found = parts.filter(part => tab.overflows_horizontally(css(part)))
  if tab.bounding_boxes(css("td")).any(box => box.x < 0.0 or box.x + box.width > F64(width)) {
    found.push("a cell")
  }

  if tab.is_visible(css("th button")) and tab.overflows_horizontally(css("th button span")) {
    found.push("a heading")
  }

  found.map(it => "{it} at {width}")
}

test "two varieties, three beds and a wedding day can each be read whole" {
  set_time_limit(2m)
  varieties: List<Text> = ["Zinnia Benary's Giant Salmon", "Zinnia Benary's Giant Scarlet"]
  rows = List.filled_by(3, at => Text("Lower field, row {at + 1}"))
  diary = season_of(with_beds(rows.map(name => FreeBed { name, feet: 30 })), [
    ann + two_zinnias(80, 20),
    couple("Bea", 9, 25) + wanting("sunflower", 15) + staggered("sunflower", 3, 7),
  ])
  page = each("lengths", "seeds", "season", "catalog")
  shown: List<Text> = match page {
    "lengths" => varieties + rows
    "season" => ["Saturday, September 18, 2027"]
    else => varieties
  }

  tab = open_table(diary, varieties, page)
  for width in [1920, 1280, 1024, 820, 320] {
    tab.resize(width, 3000)
    expect cut_off(tab, width) == []
    expect shown.all(text => tab.texts(css("td")).has(text))
  }
}

// From one word to eight, some of which are too long for a phone.
fn any_name(edit rng: Rng) -> Text {
  words = ["of", "Giant", "Benary’s", "Featherstonehaugh", "W".repeat(45)]
  List.filled_by(1 + rng.below(8), _ => words[rng.below(words.size)]).join(" ")
}

// The widths include those on either side of where the contents fold away, and the narrowest that
// has rows in place of cards.
test "any table on any page is whole, whatever its names, in any window and on paper" {
  set_time_limit(4m)
  var rng = random.new(each(0..2))
  beds = List.filled_by(6, _ => FreeBed { name: any_name(edit rng), feet: 1000 })
  diary = season_of(with_beds(beds), [
    couple(any_name(edit rng), 9, 22) + two_zinnias(1500, 6000),
    couple(any_name(edit rng), 9, 25) + wanting("sunflower", 10_000) + staggered("sunflower", 6, 7),
  ])
  varieties = List.filled_by(2, _ => Text("Zinnia {any_name(edit rng)}"))
  var tables = 0
  for page in Section.all.map(it => Text(it.id)) + ["season", "catalog"] {
    tab = open_table(diary, varieties, page)
    tables += tab.count(css("table"))
    if tab.count(css("table")) > 0 {
      for width in [320, 760, 761, 1020, 1920]
          + List.filled_by(6, at => 400 + 150 * at + rng.below(150)) {
        tab.resize(width, 3000)
        expect cut_off(tab, width) == []
      }

      tab.resize(720, 3000)
      tab.set_printing(true)
      expect cut_off(tab, 720) == []
      tab.set_printing(false)
    }

    tab.close()
  }

  expect tables == 4
}
