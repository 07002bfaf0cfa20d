// Every table shows all that's in it, without scrolling sideways.
import json
import test_tabs { BrowserTab, css, open_blank_tab }
import ../rules/catalog { original }
import ../rules/diary { Diary }
import ../rules/flowers { Flower }
import ../rules/helpers { Given, ann, couple, season_of, staggered, wanting }
import ../rules/questions { FreeBed }

with test_tabs

fn open_table(diary: Diary, names: [Text], page: Str) -> BrowserTab {
  flowers = original.map(flower => match flower.id {
    "zinnia" => Flower { ..flower, name: names[0] }
    "scarlet_zinnia" => Flower { ..flower, name: names[1] }
    else => flower
  })

  tab = open_blank_tab()
  tab.store(:local, "wedding", json.encode(diary))
  tab.store(:local, "catalog", json.encode(flowers))
  tab.visit("/?page={page}")
  if page == "catalog" { tab.type(css("[type=search]"), "Zinnia") }
  tab
}

fn two_zinnias(first: Int, second: Int) -> List<Given> {
  wanting("zinnia", first)
    + wanting("scarlet_zinnia", second)
    + [("", :order, :flowers(["zinnia", "scarlet_zinnia"]))]
}

// What's cut off, spills out of its cell, or has to be scrolled to.
fn cut_off(tab: BrowserTab, width: Int) -> List<Text> {
  parts: List<Text> = ["html", ".data-table", "td", "tbody tr"]
  var found = parts.filter(part => tab.overflows_horizontally(css(part)))
  if tab.bounding_boxes(css("td")).any(box => box.x < 0.0 or box.x + box.width > F64(width)) {
    found.push("a cell")
  }

  if tab.is_visible(css("th button")) and tab.overflows_horizontally(css("th button span")) {
    found.push("a heading")
  }

  found.map(it => "{it} at {width}")
}

test "two varieties, three beds and a wedding day can each be read whole" {
  set_time_limit(2m)
  varieties: List<Text> = ["Zinnia Benary's Giant Salmon", "Zinnia Benary's Giant Scarlet"]
  rows = List.filled_by(3, at => Text("Lower field, row {at + 1}"))
  diary = season_of(
    [("", :beds, :beds(rows.map(name => FreeBed { name, feet: 30 })))],
    [
      ann + two_zinnias(80, 20),
      couple("Bea", 9, 25) + wanting("sunflower", 15) + staggered("sunflower", 3, 7),
    ],
  )
  page = each("lengths", "seeds", "season", "catalog")
  shown: List<Text> = match page {
    "lengths" => varieties + rows
    "season" => ["Saturday, September 18, 2027"]
    else => varieties
  }

  tab = open_table(diary, varieties, page)
  for width in [1920, 1280, 1024, 820, 320] {
    tab.resize(width, 3000)
    expect cut_off(tab, width) == []
    expect shown.all(text => tab.texts(css("td")).has(text))
  }
}
