// Sizes each crop of a generated wedding again by trying everything, to see that none is given
// fewer plants than it needs and has room for. That includes the crops that are promised nothing.
import ./beds { Bed, Stretch }
import ./catalog { original }
import ./crops { Crop }
import ./days { Day }
import ./field { Field }
import ./flowers { Flower }
import ./generated { Setting, any_catalog }
import ./notebook { Notebook }
import ./plans { Plan }
import ./questions { about }
import ./season { plans_for }
import ./troubles { lull_in }

// A bed is taken from its foot `start` to `end`, on these days.
data Taken { bed: Int, start: Int, end: Int, from: Day, until: Day }

// A flower, with the ground as the crops before it left it.
data Trial { field: Field, flower: Flower, wanted: Int, beds: List<Bed>, taken: List<Taken> }

const for_good = Int.max_value()

fn Trial.days_indoors(self) -> Int {
  if @flower.habit == :perennial { 0 } else { @flower.days_indoors }
}

fn Trial.is_planted_direct(self) -> Bool { @flower.stock != :seeds and @days_indoors() == 0 }

// Starts as soon as she can, and waits for as long as more bloom would come before the cutting than
// after it.
fn Trial.sowing_days(self, bed_free_from: Day) -> List<Day> {
  first_day_out = max(@field.first_safe_day(@flower), bed_free_from)
  var first = max(@field.day(:start_date), first_day_out - @days_indoors())
  if @flower.habit == :perennial { return [first] }

  answers = @field.answers
  sowings = if @field.says(@flower, :staggers) {
    answers.number(about(@flower, :sowings))
  } else {
    1
  }

  gap = answers.number(about(@flower, :sowing_gap))
  wedding = @field.day(:wedding_date)
  var before = wedding - @field.days_kept(@flower) - @field.opening(@flower, first)
  var after =
    @field.opening(@flower, first + (sowings - 1) * gap) + @field.days_in_bloom(@flower) - wedding
  while before > after { (first, before, after) = (first + 1, before - 1, after + 1) }
  List.filled_by(sowings, number => first + number * gap)
}

// Paces out `steps` for each sowing: first past whatever is in its way in each bed, and then from
// each bed's head, wherever an empty run begins.
fn Trial.has_room(self, sowing_days: [Day], steps: Int) -> Bool {
  (inches, is_in_tunnel) = (@flower.spacing, @field.says(@flower, :in_tunnel))
  var taken = copy @taken
  for sown in sowing_days {
    (from, until) = (sown + @days_indoors(), @field.day_cleared(@flower, sown) else for_good)
    var left = steps
    for is_from_the_head in [false, true] {
      for bed in List.filled_by(@beds.size, at => at).sorted_by(at => -@beds[at].free_from) {
        if @beds[bed].is_tunnel != is_in_tunnel or from < @beds[bed].free_from { continue }
        in_the_way = taken.filter(it => it.bed == bed and max(from, it.from) < min(until, it.until))
        ends = Set.of([0] + in_the_way.map(it => it.end)).keys().sorted()
        for start in if is_from_the_head { ends[..] } else { ends[ends.size - 1..] } {
          limit =
            in_the_way.filter(it => it.end > start).map(it => it.start).min() else @beds[bed].feet
          var reached = 12 * start
          while left > 0 and reached + inches <= 12 * limit {
            (left, reached) = (left - 1, reached + inches)
          }

          if reached > 12 * start {
            taken.push(Taken { bed, start, end: (reached + 11) / 12, from, until })
          }
        }
      }
    }

    if left > 0 { return false }
  }

  true
}

// Tries every length, from an equal share of the whole farm downward.
fn Trial.plants_with_room(self, sowing_days: [Day]) -> Int {
  first_cleared = @field.day_cleared(@flower, sowing_days[0]) else for_good
  together = sowing_days.count(sown => sown + @days_indoors() < first_cleared)
  var steps = @beds.sum(bed => bed.feet) * 12 / @flower.spacing / together
  while not @has_room(sowing_days, steps) { steps -= 1 }

  places = steps * @field.rows(@flower)
  if @is_planted_direct() { places * @flower.germination / 100 } else { places }
}

// The stems to promise, the plants in each sowing, and the year between that she's to be told of.
fn Trial.outcome(self, bed_free_from: Day) -> (Int, Int, Int?) {
  sown = @sowing_days(bed_free_from)
  years = @field.years().map(shift => @field.stems_cut(@flower, sown, shift))
  var sure = years[0]
  for stems in years { sure = min(sure, stems) }
  if @field.says(@flower, :is_established) {
    growing = @field.answers.number(about(@flower, :plant_count))
    return (min(@wanted, rounded_down(F64(growing) * sure)), growing, none)
  }

  swing = @field.number(:swing)
  paces = [years[0], years[swing], years[2 * swing]]
  leanest = (years.find_where(stems => stems < sure + 1e-12) else panic("there's no year")) - swing
  if sure == 0.0 {
    return (0, 0, if paces.has(0.0) { none } else { leanest })
  }

  needed = -rounded_down(-F64(@wanted) / sure)
  plants = min(needed, @plants_with_room(sown))
  promised = min(@wanted, rounded_down(F64(plants) * sure))
  is_told = promised < @wanted and paces.all(it => rounded_down(F64(plants) * it) > promised)
  (promised, if promised == 0 { 0 } else { plants }, if is_told { leanest } else { none })
}

fn rounded_down(amount: F64) -> Int {
  (amount + 1e-7).floor().to_int() else panic("it's too large")
}

fn check_its_size(field: Field, beds: List<Bed>, earlier: [Stretch], crop: Crop, wanted: Int) {
  taken = earlier.map(it => {
    days = it.tenant.days
    Taken {
      bed: it.bed,
      start: it.start,
      end: it.end,
      from: days.from,
      until: days.until else for_good,
    }
  })

  trial = Trial { field, flower: crop.flower, wanted, beds, taken }
  waits = Set.of([0] + beds.map(bed => bed.free_from).sorted())
  var best: (Int, Int, Int?) = (-1, 0, none)
  for day in waits {
    outcome = trial.outcome(day)
    if outcome.0 > best.0 { best = outcome }
  }

  expect (Int(crop.own.stems), crop.own.free.plants, lull_in(crop)) == best
}

fn check_every_size(wedding: Notebook, catalog: [Flower], booked: [Plan?] = []) {
  plan = Plan.of(wedding, catalog, earlier: booked) else panic("there's no farm")
  field = Field.of(wedding)

  var in_order = plan.requests.map(it => (it.crop, wedding.number(about(it.crop.flower, :stems))))
  for request in plan.requests {
    if request.substitute is some(other) { in_order.push((other, request.crop.shortfall())) }
  }

  var earlier = booked.filter_map(it => it?.layout.stretches).flat_map(it => it)
  for (crop, wanted) in in_order {
    // What's shared, and what's left of the perennials that she has, is for season_trial.tests.
    if not booked.is_empty() and crop.method.patch is not none { continue }
    check_its_size(field, plan.layout.beds, earlier, crop, wanted - crop.shared_stems())
    earlier.append(plan.layout.stretches.filter(it => it.tenant.flower == crop.flower.id))
  }
}

test "every crop has the plants that it needs, or else all that it has room for" (seed: u32) {
  wedding = each(Setting.likely, :faraway, :odd, :crowded).wedding_with_pulls(seed)
  check_every_size(wedding, if each(false, true) { any_catalog(seed) } else { original })
}

// Its strawflowers are new perennials, a hundred of which count for 33 stems.
test "that includes a crop whose yield is rounded down" {
  seed = 823_489_595
  (wedding, catalog) = (Setting.likely.unpulled_wedding(seed), any_catalog(seed))
  expect Plan.of(wedding, catalog)?.crop_of("strawflower")?.own.free.stems_per_hundred_plants == 33
  check_every_size(wedding, catalog)
}

test "that includes what a later wedding can't share, on the ground that's left" (seed: u32) {
  set_time_limit(2m)
  diary = each(Setting.likely, :crowded, :roomy).season_with_pulls(seed)
  catalog = if each(false, true) { any_catalog(seed) } else { original }
  plans = plans_for(diary, catalog)
  for turn in 1..diary.size() {
    check_every_size(diary.notebook(turn), catalog, booked: plans[..turn])
  }
}
