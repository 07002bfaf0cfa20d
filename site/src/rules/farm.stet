// Turns the answers that count into the facts that a plan is made from.
import unicode
import ./beds { Bed }
import ./days { Day, FarmDay, Span, Yearly, date_of }
import ./flowers { Flower }
import ./harvest { PullDay }
import ./notebook { Notebook }
import ./questions { Amount, LossPercent, Picking, Question, Sowings, Swing, Topic, about }

// A bed that's free all year has been since before any date that the interview takes.
pub const always: FarmDay = 0

pub data Farm {
  wedding: FarmDay,
  start: FarmDay,
  frost_free: Span,
  swing: Swing,
  loss_percent: LossPercent,
  beds: List<Bed>,
  bed_width: Amount,
  cooler_days: Amount,
  tunnel_shelter: Amount,
  tunnel_lead: Amount,
} where FarmDay.of(frost_free.from) is not none and FarmDay.of(frost_free.until) is not none

// This is none until she has given her dates, her frosts and her beds, which can't be guessed.
pub fn Farm.of(notebook: Notebook) -> Farm? {
  claim never panics

  if notebook.counted(Question { topic: :beds }) is none { return none }

  Farm {
    wedding: try day_for(notebook, :wedding_date),
    start: try day_for(notebook, :start_date),
    frost_free: try frost_free_days(notebook),
    swing: notebook.number(Question { topic: :swing }),
    loss_percent: notebook.number(Question { topic: :losses }),
    beds: beds_in(notebook),
    bed_width: notebook.number(Question { topic: :bed_width }),
    cooler_days: notebook.number(Question { topic: :cooler_days }),
    tunnel_shelter: notebook.number(Question { topic: :tunnel_shelter }),
    tunnel_lead: notebook.number(Question { topic: :tunnel_lead }),
  }
}

pub fn day_for(notebook: Notebook, topic: Topic) -> Day? {
  claim never panics
  claim if result is some(day) {
    FarmDay.of(day) is not none and 2000 <= date_of(day).year <= 2200
  }

  some(:date(date)) = notebook.counted(Question { topic }) else return none
  date.day_number()
}

pub fn words_for(notebook: Notebook, topic: Topic) -> Text? {
  some(:words(words)) = notebook.counted(Question { topic }) else return none
  words
}

pub fn frost_free_days(notebook: Notebook) -> Span? {
  some(:yearly(last)) = notebook.counted(Question { topic: :last_frost }) else return none
  some(:yearly(first)) = notebook.counted(Question { topic: :first_frost }) else return none
  summer_nearest(try day_for(notebook, :wedding_date), last, first)
}

// South of the equator, a summer runs over the new year.
fn summer_nearest(wedding: FarmDay, last_frost: Yearly, first_frost: Yearly) -> Span {
  require 2000 <= date_of(wedding).year <= 2200
  claim never panics
  claim FarmDay.of(result.from) is not none and FarmDay.of(result.until) is not none

  wedding_year: Int = date_of(wedding).year
  summers = [wedding_year - 1, wedding_year, wedding_year + 1].map(year => {
    from = last_frost.in_year(year)
    ending_year = if first_frost.in_year(year) < from { year + 1 } else { year }
    Span { from, until: first_frost.in_year(ending_year) }
  })

  summers.min_by(it => ((it.from + it.until) / 2 - wedding).abs()) else panic("there are three")
}

pub fn beds_in(notebook: Notebook) -> List<Bed> {
  var found = List<Bed>()
  if notebook.counted(Question { topic: :beds }) is some(:beds(free_beds)) {
    for at, bed in free_beds {
      name = if bed.name.is_blank() { "Bed {at + 1}" } else { bed.name }
      free_from: Day = bed.free_from?.day_number() else always
      found.push(Bed { name, feet: bed.feet, free_from })
    }
  }

  if notebook.says_yes(Question { topic: :has_tunnel }) {
    feet = notebook.number(Question { topic: :tunnel_feet })
    found.push(Bed { name: "Tunnel", feet, free_from: always, is_tunnel: true })
  }

  told_apart(found)
}

// The almanac knows a bed only by its name, so if any two share one, they're all numbered.
fn told_apart(take beds: List<Bed>) -> List<Bed> {
  if Set.of(beds.map(bed => unicode.name_key(bed.name))).size == beds.size { return beds }
  List.filled_by(beds.size, at => Bed { ..beds[at], name: "{beds[at].name} ({at + 1})" })
}

// Perennials that are already growing, in ground of their own.
pub data Patch { age: Amount, plants: Amount }

// How she means to grow one flower.
pub data Method {
  sowings: Sowings = 1,
  sowing_gap: Amount = 0,
  is_pinched: Bool = false,
  picking: Picking = :often,
  patch: Patch? = none,
  is_in_tunnel: Bool = false,
  is_in_cooler: Bool = false,
  is_pulled: Bool = false,
}

pub fn Method.of(notebook: Notebook, flower: Flower) -> Method {
  claim never panics
  claim result.patch is none or flower.habit == :perennial
  claim if flower.habit == :perennial { not result.is_pulled }

  var method = Method {
    is_pinched: notebook.says_yes(about(flower, :pinches)),
    is_in_tunnel: notebook.says_yes(about(flower, :in_tunnel)),
    is_in_cooler: notebook.says_yes(about(flower, :in_cooler)),
    is_pulled: notebook.says_yes(about(flower, :pulls)),
  }

  if notebook.says_yes(about(flower, :staggers)) {
    method.sowings = notebook.number(about(flower, :sowings))
    method.sowing_gap = notebook.number(about(flower, :sowing_gap))
  }

  if notebook.counted(about(flower, :picking)) is some(:picking(picking)) {
    method.picking = picking
  }

  if notebook.says_yes(about(flower, :is_established)) {
    method.patch = Patch {
      age: notebook.number(about(flower, :plant_age)),
      plants: notebook.number(about(flower, :plant_count)),
    }
  }

  method
}

// The day after the wedding, if she pulls the flower then.
pub fn Method.pull_day(self, wedding: FarmDay) -> PullDay? {
  if @is_pulled { wedding + 1 } else { none }
}
