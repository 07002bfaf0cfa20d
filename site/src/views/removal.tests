// What she's told before she removes a wedding.
import json
import test_tabs { BrowserTab, css, wait }
import ../rules/catalog { original }
import ../rules/days { Day, day_of }
import ../rules/diary { Diary }
import ../rules/flowers { Flower }
import ../rules/generated { Setting }
import ../rules/helpers { anns_zinnias, couple, ordering, season_of, staggered, wanting }
import ../rules/plans { Plan }
import ../rules/season { plans_for }
import ../rules/weddings { weddings_in }
import ./steps { at_noon_on, go_to, open_season, tab_with }

with test_tabs

const as_ever = "Any weddings booked later will be planned again, so their promises and sowings may change. Your answers about the farm will stay."

// Bea's zinnias are started on June 11 and go out on July 2. Cat's sunflowers are sown from
// July 14.
const three_weddings = season_of(
  [],
  [
    couple("Ann", 7, 10) + wanting("cornflower", 60),
    couple("Bea", 9, 18) + wanting("zinnia", 80),
    couple("Cat", 9, 25) + wanting("sunflower", 15) + staggered("sunflower", 3, 7),
  ],
)

// Opens The season this many days after the test's clock starts.
fn open_season_after(diary: Diary, days: Int) -> BrowserTab {
  tab = tab_with(diary)
  wait(24h * days)
  tab.visit("/?page=season")
  tab
}

// What the question about removing a wedding says. She then cancels.
fn asked_of(tab: BrowserTab, name: Str) -> Text {
  tab.click("Remove {name}")
  said = tab.texts(css("dialog p")).join(" ")
  tab.click("Cancel")
  said
}

fn warning_of(named: Str) -> Text {
  "That would change what was to be sown or planted out before today, for {named}. "
    + "These would no longer match what you’ve done. Keeping the wedding leaves them as they are. "
    + as_ever
}

test "a removal names the sowings and plantings before today that it would change"
    with Clock = at_noon_on(2027, 7, 1) {
  set_time_limit(2m)
  (day, of_ann) = each(
    (2, as_ever),
    (12, warning_of("Bea’s Zinnia")),
    (14, warning_of("Bea’s Zinnia")),
    (15, warning_of("Bea’s Zinnia and Cat’s Sunflower")),
  )
  tab = open_season_after(three_weddings, day - 1)
  expect asked_of(tab, "Ann") == of_ann
  expect asked_of(tab, "Bea") == if day == 15 { warning_of("Cat’s Sunflower") } else { as_ever }
  expect asked_of(tab, "Cat") == as_ever
}

test "Cancel leaves those crops where they are, and Remove still moves them"
    with Clock = at_noon_on(2027, 7, 12) {
  (answer, stretch) = each(("Cancel", "21–74 ft"), ("Remove", "0–53 ft"))
  tab = open_season(three_weddings, "Ann", "The season")
  tab.click("Remove Ann")
  tab.click(answer)
  go_to(tab, "Bed lengths")
  expect tab.has_text(css("tbody tr", showing: "Zinnia"), stretch)
}

test "it names a wedding that would have needed a sowing of its own"
    with Clock = at_noon_on(2027, 7, 12) {
  weddings = [anns_zinnias, couple("Bea", 9, 25) + wanting("zinnia", 60)]
  tab = open_season(season_of([], weddings), "Ann", "The season")
  expect asked_of(tab, "Ann") == warning_of("Bea’s Zinnia")
}

// What she has done for a flower, if she kept to the plan. This never looks at the calendar.
fn done_for(found: Plan?, flower: Flower, today: Day) -> List<Text> {
  plan = found else return []
  planting = plan.crop_of(flower.id)?.planting else return []
  var done = List<Text>()
  for number, sowing in planting.sowings {
    if sowing.sown < today {
      done.push("{sowing.sown}: {planting.stock_per_sowing()} started")
    }

    for it in plan.layout.stretches {
      if it.tenant.flower == flower.id
          and it.tenant.sowing == number
          and sowing.planted_out < today {
        done.push(
          "{sowing.planted_out}: {planting.harvest.plants} in {it.bed}, {it.start}-{it.end}"
        )
      }
    }
  }

  done.sorted()
}

test "whichever wedding is removed from any season, just the work that would change is named"
    with Clock = at_noon_on(2027, 5, 1) {
  set_time_limit(3m)
  seed = each(0..3)
  diary = each(Setting.crowded, :roomy).season_with_pulls(seed)
  before = plans_for(diary, original)
  couples = weddings_in(diary, original, before).map(it => it.couple)
  today = day_of(2027, 5, 1) + 35 * seed
  tab = open_season_after(diary, 35 * seed)
  for removed, name in couples {
    var without = copy diary
    without.remove(diary.id_at(removed))
    after = plans_for(without, original)

    var due = Set<Text>()
    for turn, plan in after {
      was_at = if turn < removed { turn } else { turn + 1 }
      for flower in original {
        if done_for(plan, flower, today) != done_for(before[was_at], flower, today) {
          due.add("{couples[was_at]}’s {flower.name}")
        }
      }
    }

    said = asked_of(tab, name)
    named = said.cut_text("before today, for ").1?.cut_text(". ").0 else ""
    names = named.replace(" and ", ", ").split_text(", ").list().map(it => Text(it))
    expect Set.of(names.filter(it => it != "")) == due
    expect said == if due.is_empty() { as_ever } else { warning_of(named) }
  }
}

test "a wedding's flowers are named in the order that they went out"
    with Clock = at_noon_on(2027, 7, 15) {
  for_bea = couple("Bea", 9, 18)
    + wanting("zinnia", 80)
    + wanting("cosmos", 20)
    + ordering(["zinnia", "cosmos"])
  weddings = [
    couple("Ann", 7, 10) + wanting("cornflower", 60),
    for_bea,
    couple("Cat", 9, 25) + wanting("sunflower", 15) + staggered("sunflower", 3, 7),
  ]
  tab = open_season(season_of([], weddings), "Ann", "The season")
  expect asked_of(tab, "Ann") == warning_of("Bea’s Cosmos, Bea’s Zinnia and Cat’s Sunflower")
}
