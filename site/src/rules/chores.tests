import ./helpers { ordering, plan_of, sample_with }

fn calendar_for(id: Str) -> List<Text> {
  plan = plan_of(sample_with(ordering([id]) + [("sunflower", :staggers, :yes)]))
  chores_in(plan).map(it => "{short(it.day)} {it.job.verb}: {it.detail}")
}

expect calendar_for("zinnia") == [
  "May 28 Start indoors: 220 seeds",
  "Jun 18 Plant out: 187 plants in Long bed, 0–36 ft",
  "Jul 9 Pinch: about now, before any buds form",
  "Aug 20 Start picking: twice a week, from when the first ones open",
  "Sep 16 Cut: daily through Sep 17, into water, for 80 stems",
]

expect calendar_for("sunflower") == [
  "Jul 7 Sow in place: 417 seeds in Garlic bed, 0–32 ft (sowing 1 of 3)",
  "Jul 14 Sow in place: 417 seeds in Garlic bed, 32–50 ft and Long bed, 0–14 ft (sowing 2 of 3)",
  "Jul 21 Sow in place: 417 seeds in Long bed, 14–46 ft (sowing 3 of 3)",
  "Sep 16 Cut: daily through Sep 17, into water, for 60 stems",
]

expect calendar_for("mint") == ["Sep 13 Cut: daily through Sep 17, into the cooler, for 45 stems"]
expect calendar_for("white_sunflower") == []
