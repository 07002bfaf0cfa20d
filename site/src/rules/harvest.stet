// When a crop is in bloom in each kind of year, and how many stems that gives for the wedding.
import time { DayNumber }
import ./days { Day, Span }
import ./flowers { GrowingDays }
import ./questions { Amount, LossPercent, Swing, most_sowings }

part proofs/harvest

// How a year runs. The page calls these the three seasons.
pub table Pace | label: Str | direction: Int {
  early        | "Early"    | -1
  ordinary     | "Ordinary" | 0
  late         | "Late"     | 1
}

// A pace moves the whole calendar, blooms and frosts alike, by this many days.
pub fn Pace.shift(self, swing: Int) -> Int { @direction * swing }

pub type Count = Int where it >= 0
pub type Shift = Int where -21 <= it <= 21

// These two follow from the limits of the interview and the catalog, and keep a harvest's
// arithmetic from overflowing.
pub type Plants = Int where 0 <= it <= 2_000_000_000
pub type Yield = Int where 0 <= it <= 15_000

// The day after any `cutting` that a bloom can have, which keeps its arithmetic from overflowing.
pub type PullDay = Int where -1_000_000 <= it <= 3_000_000

// `openings` has the day that each sowing first flowers, and `frost` is the day that they're all
// killed. Those are for an ordinary year. Stems for the wedding are cut on the `cutting` days.
pub data Bloom {
  openings: List<DayNumber>,
  days: GrowingDays,
  frost: DayNumber,
  swing: Swing,
  cutting: Span,
  // A sowing has been in the ground for this many whole days when it opens. However early a year
  // is, there's nothing to cut before those.
  days_rooted: Count,
  // The day that an earlier wedding's planting is pulled, which no pace moves. A wedding's own
  // bloom needs none, since its cutting is over by then.
  pulled: PullDay? = none,
}
  where openings.size <= most_sowings,
    DayNumber.of(cutting.from) is not none and cutting.from <= cutting.until <= cutting.from + 30

fn Bloom.or_when_pulled(self, over: Day) -> Day { min(over, @pulled else over) }

// The days that a sowing would flower if there were no frost.
pub fn Bloom.full_band(self, opening: Day, shift: Int) -> Span {
  until = @or_when_pulled(opening + shift + @days)
  Span { from: opening + max(shift, -@days_rooted), until }
}

pub fn Bloom.band(self, opening: Day, shift: Int) -> Span {
  claim every day: Day {
    result.has(day)
      == (opening + shift <= day < opening + shift + @days
        and opening - @days_rooted <= day < @frost + shift
        and if @pulled is some(pulled) { day < pulled })
  }

  until = @or_when_pulled(min(opening + @days, @frost) + shift)
  Span { from: opening + max(shift, -@days_rooted), until }
}

// Adds up, over the sowings, the cutting days on which each is in flower.
pub fn Bloom.days_cut(self, shift: Shift) -> Int {
  claim never panics
  claim 0 <= result <= 30 * @openings.size

  @openings.sum(opening => @band(opening, shift).shared_with(@cutting).length())
}

pub fn Bloom.days_cut_in(self, pace: Pace) -> Int { @days_cut(pace.shift(@swing)) }

// The paces at which there's nothing to cut for the wedding.
pub fn Bloom.gaps(self) -> List<Pace> { Pace.all.filter(pace => @days_cut_in(pace) == 0) }

// Of all the years from early to late, this is the shift of the one with the least to cut. It may
// lie between the three paces, if those each happen to catch two sowings at once.
pub fn Bloom.leanest_shift(self) -> Shift {
  claim never panics
  claim -@swing <= result <= @swing
  claim every shift in -@swing..=@swing { @days_cut(result) <= @days_cut(shift) }

  var leanest: Shift = 0, fewest = @days_cut(0)
  for shift in -@swing..=@swing {
    if fewest == 0 { break }
    days = @days_cut(shift)
    if days < fewest { (leanest, fewest) = (shift, days) }
  }

  leanest
}

// Whether any year from early to late has nothing to cut, be it one of the three paces or not.
pub fn Bloom.has_gap(self) -> Bool {
  claim result == any shift in -@swing..=@swing { @days_cut(shift) == 0 }

  @days_cut(@leanest_shift()) == 0
}

// How many sowings are over before the cutting even in a late year, or open after it even in an
// early one.
pub fn Bloom.idle_sowings(self) -> Int {
  @openings.count(
    opening => opening + @days + @swing <= @cutting.from
      or @full_band(opening, -@swing).from >= @cutting.until
  )
}

// Each sowing has `plants` plants, whose stems are spread evenly over its days in bloom.
pub data Harvest {
  bloom: Bloom,
  plants: Plants,
  stems_per_hundred_plants: Yield,
  loss_percent: LossPercent,
}

// The stems that are fit for the wedding, rounded down, in a year that runs `shift` days late.
pub fn Harvest.stems_at(self, shift: Shift) -> Int {
  claim never panics
  claim result >= 0
  claim every stems: Int { has_stems(self, shift, stems) == (stems <= result) }

  kept = @plants * @stems_per_hundred_plants * @bloom.days_cut(shift) * (100 - @loss_percent)
  proof rounds_down(kept, @bloom.days)
  kept / (100 * 100 * @bloom.days)
}

pub fn Harvest.stems_in(self, pace: Pace) -> Int { @stems_at(pace.shift(@bloom.swing)) }

// The most stems that she can count on, whichever year comes.
pub fn Harvest.sure_stems(self) -> Int {
  claim result >= 0
  claim every stems: Int { has_in_every_year(self, stems) == (stems <= result) }

  leanest = @bloom.leanest_shift()
  proof the_leanest_year_decides(self, leanest)
  @stems_at(leanest)
}

// How many plants each sowing needs for `wanted` stems. It's 0 if no number of plants would do.
pub fn Harvest.plants_for(self, wanted: Amount) -> Plants {
  claim never panics
  claim @could_give(result, wanted) or every plants: Plants { not @could_give(plants, 1) }

  leanest = @bloom.leanest_shift()
  days_cut = @bloom.days_cut(leanest)
  if days_cut == 0 or @stems_per_hundred_plants == 0 {
    prove every plants: Plants { not @could_give(plants, 1) } by {
      a_gap_gives_nothing(Harvest { ..self, plants }, leanest)
    }

    return 0
  }

  needed = wanted * 100 * 100 * @bloom.days
  enough = needed.ceil_div(@stems_per_hundred_plants * days_cut * (100 - @loss_percent))
  proof the_leanest_year_decides(Harvest { ..self, plants: enough }, leanest)
  enough
}
