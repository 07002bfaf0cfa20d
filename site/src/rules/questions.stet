// The questions of the interview, and the answers that each one takes.
import json { Json }
import time
import ./days { Yearly }
import ./flowers { Flower, FlowerId }
import ./phrases { Unit }

// `usual` is what the page suggests, and what it assumes until the question is answered.
pub type Kind =
  | yes_or_no
  | number(low: Int, high: Int, usual: Int, unit: Unit)
  | words
  | date
  | yearly
  | beds
  | flowers
  | flower
  | picking

pub table Topic  | kind: Kind {
  couple         | :words
  wedding_date   | :date
  start_date     | :date
  grower         | :words
  last_frost     | :yearly
  first_frost    | :yearly
  swing          | :number(1, 21, 7, :days)
  losses         | :number(0, 75, 20, :percent)
  beds           | :beds
  bed_width      | :number(12, 72, 36, :inches)
  has_cooler     | :yes_or_no
  cooler_days    | :number(3, 30, 5, :days)
  has_tunnel     | :yes_or_no
  tunnel_feet    | :number(1, 1000, 30, :feet)
  tunnel_shelter | :number(0, 60, 21, :days)
  tunnel_lead    | :number(0, 21, 7, :days)
  order          | :flowers
  stems          | :number(1, 10_000, 60, :stems)
  staggers       | :yes_or_no
  sowings        | :number(2, most_sowings, 3, :sowings)
  sowing_gap     | :number(3, 21, 7, :days)
  pinches        | :yes_or_no
  picking        | :picking
  is_established | :yes_or_no
  plant_age      | :number(1, 30, 3, :years)
  plant_count    | :number(1, 5000, 20, :plants)
  in_tunnel      | :yes_or_no
  in_cooler      | :yes_or_no
  substitute     | :flower
  pulls          | :yes_or_no
}

pub Topic is Json

// The farm's questions are answered once, for all its weddings. The rest are one wedding's own.
pub fn Topic.is_the_farms(self) -> Bool {
  match self {
    :grower | :last_frost | :first_frost | :swing | :losses | :beds | :bed_width => true
    :has_cooler | :cooler_days | :has_tunnel | :tunnel_feet | :tunnel_shelter | :tunnel_lead => true
    :is_established | :plant_age | :plant_count => true
    :couple | :wedding_date | :start_date | :order | :stems | :substitute | :pulls => false
    :staggers | :sowings | :sowing_gap | :pinches | :picking | :in_tunnel | :in_cooler => false
  }
}

pub const most_sowings = 6

// The planner's types for these answers. `Plan.of` is proved not to panic, so they can't be
// narrower than the table above.
pub type Amount = Int where 0 <= it <= 10_000
pub type Swing = Int where 0 <= it <= 21
pub type LossPercent = Int where 0 <= it <= 75
pub type Sowings = Int where 1 <= it <= most_sowings

// A repeat bloomer that's left unpicked sets seed, so it gives fewer stems and stops sooner.
pub table Picking | label: Str             | percent_of_stems: Int | percent_of_days: Int {
  often           | "Twice a week"         | 100                   | 100
  weekly          | "Once a week"          | 60                    | 75
  seldom          | "Only for the wedding" | 30                    | 50
}

pub Picking is Json

pub type Feet = Int where 1 <= it <= 1000, "Give 1 to 1,000 feet."
pub type FarmDate = time.Date where 2000 <= it.year <= 2200, "Give a year from 2000 to 2200."

// A bed that has a `free_from` holds another crop until that day.
pub data FreeBed is Json { name: Text, feet: Feet, free_from: FarmDate? = none }

pub type Answer =
  | yes
  | no
  | number(Int)
  | words(Text)
  | date(FarmDate)
  | yearly(Yearly)
  | beds(List<FreeBed>)
  | flowers(List<FlowerId>)
  | flower(FlowerId)
  | picking(Picking)

pub Answer is Json

pub fn Topic.takes(self, answer: Answer) -> Bool {
  match @kind {
    :yes_or_no => answer is :yes | :no
    :number(low, high, _, _) => answer is :number(number) and low <= number <= high
    :words => answer is :words(words) and not words.is_blank()
    :date => answer is :date(_)
    :yearly => answer is :yearly(_)
    :beds => answer is :beds(_)
    :flowers => answer is :flowers(_)
    :flower => answer is :flower(_) | :no
    :picking => answer is :picking(_)
  }
}

// A question about the farm or the wedding has no flower.
pub data Question { topic: Topic, flower: Flower? = none }

pub fn about(flower: Flower, topic: Topic) -> Question { Question { topic, flower } }

// These are in the order that a flower's chapter asks them. A substitute is offered after them.
// Pulling has a switch instead, so that it's never an unanswered question.
pub const flower_topics: List<Topic> = [
  :stems, :staggers, :sowings, :sowing_gap, :pinches, :picking, :is_established, :plant_age,
  :plant_count, :in_tunnel, :in_cooler,
]
