// Follows the calendar in the model of the field, for the trials of one wedding and of a season.
import ./chores { Chore, season_chores }
import ./days { Day }
import ./diary { Diary, Turn }
import ./field { Field }
import ./flowers { Flower }
import ./plans { Plan }
import ./questions { Question }

// One wedding's chores, as the season's calendar has them.
pub fn chores_at(plans: [Plan], turn: Turn) -> List<Chore> {
  season_chores(plans).filter(it => it.0 == turn).map(it => it.1)
}

// The days on which the calendar has a flower go into its bed.
pub fn planting_days(chores: [Chore], flower: Flower) -> List<Day> {
  chores.filter(it => it.flower == flower and it.job is :sow | :plant_out).map(it => it.day)
}

// The days on which it has a flower started, indoors or out.
pub fn sowing_days(chores: [Chore], flower: Flower) -> List<Day> {
  indoors = chores.filter(it => it.flower == flower and it.job == :start_indoors).map(it => it.day)
  if indoors.is_empty() { planting_days(chores, flower) } else { indoors }
}

// This goes by what's growing, and never looks at the days that are booked.
pub fn check_no_foot_has_two_crops(diary: Diary, plans: [Plan]) {
  var standing = Map<(Int, Int), List<(Day, Day)>>()
  for turn, plan in plans {
    (field, chores) = (Field.of(diary.notebook(turn)), chores_at(plans, turn))
    some(:beds(free_beds)) =
      field.answers.counted(Question { topic: :beds }) else panic("she has no beds")

    for stretch in plan.layout.stretches {
      flower = plan.crop_of(stretch.tenant.flower)?.flower else panic("a stretch has no crop")
      first = planting_days(chores, flower)[stretch.tenant.sowing]
      sown = sowing_days(chores, flower)[stretch.tenant.sowing]
      cleared = field.day_cleared(flower, sown) else Int.max_value()

      expect first == if flower.habit == :perennial { sown } else { sown + flower.days_indoors }
      expect field.says(flower, :in_tunnel) == (stretch.bed == free_beds.size)
      if free_beds.get(stretch.bed)?.free_from is some(date) { expect date.day_number() <= first }
      for foot in stretch.start..stretch.end {
        edit others = standing.get_or_insert((stretch.bed, foot), [])
        expect others.all(((from, until)) => until <= first or cleared <= from)
        others.push((first, cleared))
      }
    }
  }
}
