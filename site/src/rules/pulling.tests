// Pulling a crop on the day after its wedding.
import ./catalog { original, original_flower }
import ./chores { season_chores }
import ./days { short }
import ./diary { Diary, Turn }
import ./helpers {
  Given, ann, anns_zinnias, bed_of, couple, plans_of, pulling, season_of, staggered, wanting,
}
import ./offers { substitutes }
import ./remedies { remedies }

const cornflowers = wanting("cornflower", 60)
const sunflowers = wanting("sunflower", 15) + staggered("sunflower", 3, 7)

fn promised(diary: Diary) -> List<Int> { plans_of(diary).map(plan => plan.promised()) }

// One wedding's stretches, each with the day that it goes in and the day that it's clear by.
fn ground(diary: Diary, turn: Turn = 0) -> List<Text> {
  plans_of(diary)[turn].layout.stretches.map(it => {
    days = it.tenant.days
    "{it.start}-{it.end} {short(days.from)} to {days.until.map(day => short(day)) else "never"}"
  })
}

fn calendar(diary: Diary) -> List<Text> {
  season_chores(plans_of(diary))
    .map(((turn, it)) => "{short(it.day)} {it.job.verb} {it.flower.name} for {turn}: {it.detail}")
}

fn pulls(diary: Diary) -> List<Text> { calendar(diary).filter(it => it.contains(" Pull ")) }

test "sowings are cleared on the day after the wedding, unless they're clear sooner" {
  order = ann + wanting("sunflower", 40) + staggered("sunflower", 5, 7)
  expect ground(season_of([], [order])) == [
    "0-21 Jun 30 to Sep 15", "21-42 Jul 7 to Sep 22", "42-63 Jul 14 to Sep 29",
    "63-84 Jul 21 to Oct 6", "84-105 Jul 28 to Oct 13",
  ]
  expect ground(season_of([], [order + pulling("sunflower")])) == [
    "0-21 Jun 30 to Sep 15", "21-42 Jul 7 to Sep 19", "42-63 Jul 14 to Sep 19",
    "63-84 Jul 21 to Sep 19", "84-105 Jul 28 to Sep 19",
  ]
}

fn july_then_september(day: Int, switch: [Given]) -> Diary {
  weddings = [couple("Ann", 7, day) + cornflowers + switch, couple("Bea", 9, 25) + sunflowers]
  season_of(bed_of(30), weddings)
}

test "a later wedding has the ground that's pulled" {
  standing = july_then_september(10, [])
  expect promised(standing) == [60, 5] and ground(standing) == ["0-21 Apr 14 to Aug 4"]

  pulled = july_then_september(10, pulling("cornflower"))
  expect promised(pulled) == [60, 15] and ground(pulled) == ["0-21 Apr 14 to Jul 11"]
  expect ground(pulled, turn: 1)
    == ["0-8 Jul 14 to Sep 29", "8-16 Jul 21 to Oct 6", "16-24 Jul 28 to Oct 13"]
}

test "another crop may go in on the day of the pull, and no sooner" {
  in_time = july_then_september(13, pulling("cornflower"))
  expect promised(in_time) == [60, 15] and ground(in_time) == ["0-21 Apr 16 to Jul 14"]
  expect ground(in_time, turn: 1)[0] == "0-8 Jul 14 to Sep 29"

  too_late = july_then_september(14, pulling("cornflower"))
  expect promised(too_late) == [60, 15] and ground(too_late) == ["0-21 Apr 17 to Jul 15"]
  expect ground(too_late, turn: 1) == [
    "21-29 Jul 14 to Sep 29",
    "29-30 Jul 21 to Oct 6",
    "0-7 Jul 21 to Oct 6",
    "7-15 Jul 28 to Oct 13",
  ]
}

// Ann's cornflowers have the head of the bed, and Bea's zinnias stand past them all summer.
fn behind_the_zinnias(feet: Int, day: Int, switch: [Given]) -> Diary {
  season_of(bed_of(feet), [
    couple("Ann", 7, day) + cornflowers + switch,
    couple("Bea", 9, 4) + wanting("zinnia", 13),
    couple("Cat", 9, 25) + sunflowers,
  ])
}

test "what doesn't fit past the last crop has the ground that's pulled nearer the head" {
  (feet, stems, stretches) = each(
    (30, 13, "0-7 Jul 14, 7-14 Jul 21, 14-21 Jul 28"),
    (40, 15, "30-38 Jul 14, 38-40 Jul 21, 0-6 Jul 21, 6-14 Jul 28"),
    (60, 15, "30-38 Jul 14, 38-46 Jul 21, 46-54 Jul 28"),
  )
  diary = behind_the_zinnias(feet, 10, pulling("cornflower"))
  expect promised(diary) == [60, 13, stems]
  expect ground(diary, turn: 2).map(it => Text(it.cut_text(" to ").0)).join(", ") == stretches
  expect ground(diary) + ground(diary, turn: 1)
    == ["0-21 Apr 14 to Jul 11", "21-30 Jun 18 to Oct 8"]
}

test "it has none of that ground unless it's empty for the whole stay" {
  diary = each(behind_the_zinnias(30, 10, []), behind_the_zinnias(30, 14, pulling("cornflower")))
  expect promised(diary) == [60, 13, 0]
}

test "a crop that's pulled fits in ahead of an earlier booking's" {
  (first, second) = (couple("Ann", 9, 25) + sunflowers, couple("Bea", 7, 10) + cornflowers)
  standing = season_of(bed_of(30), [first, second])
  expect promised(standing) == [15, 17] and ground(standing, turn: 1) == ["24-30 Apr 14 to Aug 4"]

  pulled = season_of(bed_of(30), [first, second + pulling("cornflower")])
  expect promised(pulled) == [15, 60] and ground(pulled, turn: 1) == ["0-21 Apr 14 to Jul 11"]
  expect plans_of(pulled)[0] == plans_of(standing)[0]
}

test "a sowing that goes out after the wedding keeps its date, and may have the pulled ground" {
  order = couple("Ann", 8, 7) + wanting("amaranth", 10) + staggered("amaranth", 6, 21)
  expect ground(season_of([], [order]))[5] == "55-66 Aug 25 to Oct 17"
  expect ground(season_of([], [order + pulling("amaranth")])) == [
    "0-11 May 12 to Aug 1", "11-22 Jun 2 to Aug 8", "22-33 Jun 23 to Aug 8",
    "33-44 Jul 14 to Aug 8", "44-55 Aug 4 to Aug 8", "0-11 Aug 25 to Oct 17",
  ]
}

test "a sowing that goes out on the wedding day is pulled, and one on the next day isn't" {
  (day, fifth) = each((4, "Aug 4 to Aug 5"), (3, "Aug 4 to Oct 17"))
  order = couple("Ann", 8, day) + wanting("amaranth", 10) + staggered("amaranth", 6, 21)
  expect ground(season_of([], [order + pulling("amaranth")]))[4].ends_with(fifth)
}

test "a flower that the catalog has made a perennial stays, whatever its switch was" {
  expect ground(season_of([], [ann + wanting("mint", 10) + pulling("mint")]))
    == ["0-47 Apr 14 to never"]
}

test "pulling is never a remedy, though it would help" {
  weddings = [couple("Ann", 9, 25) + sunflowers, couple("Bea", 7, 10) + cornflowers]
  diary = season_of(bed_of(30), weddings)
  plans = plans_of(diary)
  ways = remedies(diary.notebook(1), original, plans[1], plans[1].crops()[0], earlier: [plans[0]])
  expect ways.all(way => way.promised < 60)
  expect ways.all(way => way.change.answers().all(((topic, _)) => topic != :pulls))
}

// Cornflowers would have room for all 60 stems, if they were pulled.
test "a substitute's offer ignores a switch that she once turned on" {
  for_bea = couple("Bea", 7, 10) + wanting("aster", 60)
  switch = each([], pulling("cornflower"))
  diary = season_of(bed_of(30), [couple("Ann", 9, 25) + sunflowers, for_bea + switch])
  plans = plans_of(diary)
  offers = substitutes(diary.notebook(1), original, plans[1], original_flower("aster"), earlier: [
    plans[0],
  ])
  expect offers.first_where(it => it.flower.id == "cornflower")?.promised == 17
}

test "one chore names the stretches that are pulled, and the other chores stay as they were" {
  order = ann + wanting("sunflower", 40) + staggered("sunflower", 5, 7)
  expect calendar(season_of([], [order + pulling("sunflower")]))
    == calendar(season_of([], [order])) + [
      "Sep 19 Pull Sunflower for 0: Bed, 21–42 ft and Bed, 42–63 ft and Bed, 63–84 ft and Bed, 84–105 ft",
    ]
}

test "the chore leaves out a sowing that's already clear, and one that has yet to go out" {
  order = couple("Ann", 8, 7) + wanting("amaranth", 10) + staggered("amaranth", 6, 21)
  expect pulls(season_of([], [order + pulling("amaranth")])) == [
    "Aug 8 Pull Amaranth for 0: Bed, 11–22 ft and Bed, 22–33 ft and Bed, 33–44 ft and Bed, 44–55 ft",
  ]
}

// The first amaranth goes out on May 12 whatever the wedding day, and is clear by August 1.
test "a stretch that's clear on that day anyway is named, but only with the switch on" {
  order = couple("Ann", 7, 31) + wanting("amaranth", 10) + staggered("amaranth", 6, 21)
  standing = season_of([], [order])
  expect ground(standing)[0] == "0-21 May 12 to Aug 1" and pulls(standing) == []
  expect pulls(season_of([], [order + pulling("amaranth")]))[0].contains(": Bed, 0–21 ft and")
}

test "a wedding with no stretch of the flower has nothing to pull" {
  (month, day, stems) = each((9, 11, 80), (11, 20, 0))
  for_bea = couple("Bea", month, day) + wanting("zinnia", 80) + pulling("zinnia")
  diary = season_of([], [anns_zinnias, for_bea])
  expect promised(diary) == [80, stems] and pulls(diary) == []
}

test "a pull comes before that day's sowing in its ground, whichever was booked first" {
  weddings = [
    couple("Ann", 9, 25) + sunflowers,
    couple("Bea", 7, 13) + cornflowers + pulling("cornflower"),
  ]
  expect calendar(season_of(bed_of(30), weddings)).filter(it => it.starts_with("Jul 14")) == [
    "Jul 14 Pull Cornflower for 1: Bed, 0–21 ft",
    "Jul 14 Sow in place Sunflower for 0: 105 seeds in Bed, 0–8 ft (sowing 1 of 3)",
  ]
}

test "the calendar has no cutting once all of a wedding's plants are pulled" {
  (stems, last) = each((40, 18), (41, 19))
  weddings = [anns_zinnias + pulling("zinnia"), couple("Bea", 9, 20) + wanting("zinnia", stems)]
  expect calendar(season_of([], weddings))
    .has("Sep 18 Cut Zinnia for 1: daily through Sep {last}, into water, for {stems} stems")
}
