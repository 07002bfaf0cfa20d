// A slow model of a flower in the field, which goes a day at a time. It starts from her answers and
// the catalog, and shares none of the planner's arithmetic.
import ./days { Day, date_of }
import ./flowers { Flower }
import ./notebook { Notebook }
import ./questions { Picking, Question, Topic, about }

// The frosts are those of an ordinary year.
pub data Field { answers: Notebook, last_frost: Day, first_frost: Day }

fn day_in(answers: Notebook, topic: Topic) -> Day {
  some(:date(date)) = answers.counted(Question { topic }) else panic("she gave no date")
  date.day_number()
}

fn next_frost(answers: Notebook, topic: Topic, from: Day) -> Day {
  some(:yearly(frost)) = answers.counted(Question { topic }) else panic("she gave no frost")
  var day = from
  while date_of(day).month != frost.month or date_of(day).day != frost.day { day += 1 }
  day
}

// Leafs through the calendar for the summer whose middle is nearest the wedding.
pub fn Field.of(answers: Notebook) -> Field {
  wedding = day_in(answers, :wedding_date)
  var summers = List<(Day, Day)>(), spring = wedding - 800
  while spring < wedding {
    spring = next_frost(answers, :last_frost, spring + 1)
    summers.push((spring, next_frost(answers, :first_frost, spring)))
  }

  (last_frost, first_frost) = summers.sorted_by(it => ((it.0 + it.1) / 2 - wedding).abs())[0]
  Field { answers, last_frost, first_frost }
}

pub fn Field.day(self, topic: Topic) -> Day { day_in(@answers, topic) }

pub fn Field.number(self, topic: Topic) -> Int { @answers.number(Question { topic }) }

pub fn Field.says(self, flower: Flower, topic: Topic) -> Bool {
  @answers.says_yes(about(flower, topic))
}

// How many days late each year runs, from the earliest to the latest.
pub fn Field.years(self) -> List<Int> {
  List.filled_by(2 * @number(:swing) + 1, at => at - @number(:swing))
}

pub fn Field.rows(self, flower: Flower) -> Int { max(1, @number(:bed_width) / flower.spacing) }

fn Field.grace_days(self, flower: Flower) -> Int {
  shelter = if @says(flower, :in_tunnel) { @number(:tunnel_shelter) } else { 0 }
  flower.hardiness.grace_days + shelter
}

pub fn Field.first_safe_day(self, flower: Flower) -> Day {
  @last_frost + @number(:swing) - @grace_days(flower)
}

fn Field.picking(self, flower: Flower) -> Picking {
  some(:picking(picking)) = @answers.counted(about(flower, :picking)) else return :often
  picking
}

pub fn Field.days_in_bloom(self, flower: Flower) -> Int {
  (flower.days_in_bloom * @picking(flower).percent_of_days + 99) / 100
}

pub fn Field.days_kept(self, flower: Flower) -> Int {
  if @says(flower, :in_cooler) { min(@number(:cooler_days), flower.days_in_cooler) } else { 2 }
}

// The day that a sowing opens in an ordinary year.
pub fn Field.opening(self, flower: Flower, sown: Day) -> Day {
  if flower.habit == :perennial { return @last_frost + flower.days_to_bloom }

  var day = sown + flower.days_to_bloom
  if @says(flower, :pinches) { day += 14 }
  if @says(flower, :in_tunnel) {
    day = max(day - @number(:tunnel_lead), sown + flower.days_indoors + 1)
  }

  day
}

// The days that a sowing is in flower, in a year that runs `shift` days late.
pub fn Field.flowering(self, flower: Flower, sown: Day, shift: Int) -> List<Day> {
  opening = @opening(flower, sown) + shift
  killed = @first_frost + @grace_days(flower) + shift
  List
    .filled_by(@days_in_bloom(flower), days => opening + days)
    .filter(
      day => day < killed and (flower.habit == :perennial or day > sown + flower.days_indoors)
    )
}

// With its switch on, an annual that's in the ground on the wedding day is gone on every day after.
fn Field.is_gone(self, flower: Flower, sown: Day, day: Day) -> Bool {
  wedding = @day(:wedding_date)
  day > wedding and sown + flower.days_indoors <= wedding and @says(flower, :pulls)
}

// An annual stands until a late year's bloom is over, or she pulls it, or frost kills it, perhaps
// still in bud.
pub fn Field.day_cleared(self, flower: Flower, sown: Day) -> Day? {
  if flower.habit == :perennial { return none }

  finished = @opening(flower, sown) + @number(:swing) + @days_in_bloom(flower)
  killed = @first_frost + @grace_days(flower) + @number(:swing)
  var day = sown + flower.days_indoors + 1
  while day < finished and day < killed and not @is_gone(flower, sown, day) { day += 1 }
  day
}

fn Field.stems_in_a_life(self, flower: Flower, sown: Day) -> F64 {
  stems = F64(flower.stems_per_plant) * F64(@picking(flower).percent_of_stems) / 100.0
  if flower.habit != :perennial {
    return if @says(flower, :pinches) { stems * 1.5 } else { stems }
  }

  is_established = @says(flower, :is_established)
  if not is_established and sown + 60 > @opening(flower, sown) - @number(:swing) { return 0.0 }

  age = if is_established { @answers.number(about(flower, :plant_age)) } else { 1 }
  thirds = [0, 1, 2].count(years => age >= flower.first_cutting_year + years)
  (100.0 * stems * F64(thirds) / 3.0).floor() / 100.0
}

// What one plant in each of these sowings puts in the wedding's buckets, after losses.
pub fn Field.stems_cut(self, flower: Flower, sowing_days: [Day], shift: Int) -> F64 {
  (wedding, days_kept) = (@day(:wedding_date), @days_kept(flower))
  var stems = 0.0
  for sown in sowing_days {
    daily = @stems_in_a_life(flower, sown) / F64(@days_in_bloom(flower))
    for day in @flowering(flower, sown, shift) {
      if 1 <= wedding - day <= days_kept { stems += daily }
    }
  }

  stems * (1.0 - F64(@number(:losses)) / 100.0)
}

pub fn Field.cutting_days(self, flower: Flower) -> List<Day> {
  days = @days_kept(flower)
  List.filled_by(days, at => @day(:wedding_date) - days + at)
}

// What one plant of a sowing gives on one day, after losses.
pub fn Field.stems_on(self, flower: Flower, sown: Day, day: Day, shift: Int) -> F64 {
  if not @flowering(flower, sown, shift).has(day) or @is_gone(flower, sown, day) { return 0.0 }
  daily = @stems_in_a_life(flower, sown) / F64(@days_in_bloom(flower))
  daily * (1.0 - F64(@number(:losses)) / 100.0)
}
