// Follows generated seasons in the model of the field. It shares out each planting again by
// counting plants, and then cuts them day by day, to see that every couple gets its stems.
import ./catalog { original }
import ./chores { season_chores }
import ./days { Day }
import ./diary { Diary, Turn }
import ./field { Field }
import ./fieldwork { check_no_foot_has_two_crops, chores_at, sowing_days }
import ./flowers { Flower }
import ./generated { Setting, any_catalog }
import ./helpers { plans_of }
import ./letter { Letter }
import ./plans { Plan, crops_in }
import ./questions { about }
import ./season { plans_for }
import ./sharing { Source, holders }

// A wedding's promise from one planting.
data Cut { turn: Turn, field: Field, stems: Int, plants: Int }

// `field` is that of the wedding that it was grown for.
data Planting { planter: Turn?, field: Field, sown: Day, plants: Int, cuts: List<Cut> = [] }

// What one plant gives on a day, as the wedding that's in `field` finds it.
fn Planting.daily(self, flower: Flower, field: Field, day: Day, shift: Int) -> F64 {
  if @planter is none { return field.stems_on(flower, @sown, day, shift) }
  if flower.habit != :perennial or field.last_frost <= @field.last_frost {
    return @field.stems_on(flower, @sown, day, shift)
  }

  // It doesn't age, so a later summer is its first one over again.
  @field.stems_on(flower, @sown, day - (field.last_frost - @field.last_frost), shift)
}

fn Planting.sure_of_one(self, flower: Flower, field: Field) -> F64 {
  var least = 1e9
  for shift in field.years() {
    least = min(least, field.cutting_days(flower).sum(day => @daily(flower, field, day, shift)))
  }

  least
}

fn whole_stems(plants: Int, each_gives: F64) -> Int {
  (F64(plants) * each_gives + 1e-7).floor().to_int() else panic("it's too large")
}

fn Planting.in_the_way(self, flower: Flower, field: Field) -> List<Cut> {
  days = field.cutting_days(flower)
  @cuts.filter(cut => cut.field.cutting_days(flower).any(day => days.has(day)))
}

// Makes a promise, and returns its stems and the weddings whose holds kept it down.
fn Planting.cut(
  edit self,
  flower: Flower,
  turn: Turn,
  field: Field,
  missing: Int,
) -> (Int, List<Turn>) {
  (sure, others) = (@sure_of_one(flower, field), @in_the_way(flower, field))
  stems = min(missing, whole_stems(max(0, @plants - others.sum(cut => cut.plants)), sure))
  var plants = 0
  while whole_stems(plants, sure) < stems { plants += 1 }
  if stems > 0 { @cuts.push(Cut { turn, field, stems, plants }) }
  (stems, if whole_stems(@plants, sure) > stems { others.map(cut => cut.turn) } else { [] })
}

// Each day's stems go to the wedding that's soonest. This never looks at the plants that are held.
fn Planting.check_the_buckets(self, flower: Flower) {
  cuts = @cuts.sorted_by(cut => cut.field.day(:wedding_date))
  for shift in @field.years() {
    var taken = Map<Day, F64>()
    for cut in cuts {
      var missing = F64(cut.stems)
      for day in cut.field.cutting_days(flower) {
        left = F64(@plants) * @daily(flower, cut.field, day, shift) - (taken.get(day) else 0.0)
        picked = min(missing, max(0.0, left))
        taken.get_or_insert(day, 0.0) += picked
        missing -= picked
      }

      expect missing < 1e-6
    }
  }
}

fn check_its_sharing(diary: Diary, plans: [Plan], flower: Flower) {
  crops = crops_in(plans.map(plan => some(plan)), flower.id)
  var plantings = List<Planting>()
  for turn, found in crops {
    crop = found else continue
    field = Field.of(diary.notebook(turn))
    if field.says(flower, :is_established) and plantings.is_empty() {
      plants = field.answers.number(about(flower, :plant_count))
      plantings.push(Planting { planter: none, field, sown: 0, plants })
    }

    var missing: Int = crop.wanted, shares = List<(Source, Int)>(), in_the_way = Set<Turn>()
    for edit planting in plantings {
      (stems, others) = planting.cut(flower, turn, field, missing)
      if stems > 0 and planting.planter is some(planter) {
        shares.push((:sown_for(planter), stems))
      }

      for other in others { in_the_way.add(other) }
      missing -= stems
    }

    if sowing_days(chores_at(plans, turn), flower) is [sown] {
      expect missing > 0
      var own = Planting { planter: turn, field, sown, plants: crop.own.plants }
      missing -= own.cut(flower, turn, field, missing).0
      plantings.push(own)
    }

    listed = Letter.of(plans[turn], "", "").promises.filter(it => it.flower == flower)
    expect listed.size <= 1 and listed.sum(it => it.stems) == crop.wanted - missing
    expect crop.shares.map(it => (it.hold.source, Int(it.hold.stems))) == shares
    expect Set.of(holders(crop, crops[..turn])) == if missing > 0 { in_the_way } else { Set() }
  }

  for planting in plantings { planting.check_the_buckets(flower) }
}

test "each planting is shared as the rules say, and no stem goes to two couples" (seed: u32) {
  set_time_limit(2m)
  catalog = if each(false, true) { any_catalog(seed) } else { original }
  diary = each(Setting.likely, :faraway, :odd, :roomy).season_with_pulls(seed)
  plans = plans_of(diary, catalog: catalog)
  for flower in catalog {
    if flower.habit != :single_cut {
      check_its_sharing(diary, plans, flower)
    } else {
      expect plans.all(plan => plan.crop_of(flower.id)?.shares.is_empty() else true)
    }
  }
}

test "no wedding plants where another's crop may still be standing" (seed: u32) {
  set_time_limit(2m)
  catalog = if each(false, true) { any_catalog(seed) } else { original }
  diary = each(Setting.likely, :crowded, :roomy).season_with_pulls(seed)
  check_no_foot_has_two_crops(diary, plans_of(diary, catalog: catalog))
}

test "the calendar pulls just the stretches that are clear on the day after their wedding" (
  seed: u32,
) {
  set_time_limit(2m)
  catalog = if each(false, true) { any_catalog(seed) } else { original }
  diary = each(Setting.likely, :odd, :crowded).season_with_pulls(seed)
  plans = plans_of(diary, catalog: catalog)
  chores = season_chores(plans)

  var due = Map<(Turn, Text, Day), List<Text>>()
  for turn, plan in plans {
    (field, its_chores) = (Field.of(diary.notebook(turn)), chores_at(plans, turn))
    day = field.day(:wedding_date) + 1
    for stretch in plan.layout.stretches {
      flower = plan.crop_of(stretch.tenant.flower)?.flower else panic("a stretch has no crop")
      sown = sowing_days(its_chores, flower)[stretch.tenant.sowing]
      expect stretch.tenant.days.until == field.day_cleared(flower, sown)
      if field.says(flower, :pulls) and stretch.tenant.days.until == day {
        words = "{plan.farm.beds[stretch.bed].name}, {stretch.start}–{stretch.end} ft"
        due.get_or_insert((turn, flower.id, day), []).push(words)
      }
    }
  }

  pulls = chores.filter(it => it.1.job == :pull)
  expect pulls.size == due.size
  for (turn, chore) in pulls {
    expect due.swap_remove((turn, chore.flower.id, chore.day))?.join(" and ") == chore.detail
  }
}

test "removing a wedding leaves those booked before it as they were" (seed: u32, choice: u8) {
  var diary = Setting.roomy.season_with_pulls(seed)
  (before, turn) = (plans_for(diary, original), choice % diary.size())
  diary.remove(diary.id_at(turn))
  expect plans_for(diary, original)[..turn] == before[..turn]
}
