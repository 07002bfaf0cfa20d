// Days, runs of days, and how the almanac writes them.
import json { Json }
import time

// A day is counted from January 1, 1970, so that growing times can simply be added to it.
pub type Day = Int

// The interview takes dates from 2000 to 2200, and this leaves some years to spare on each side.
pub type FarmDay = Int where 0 <= it <= 100_000

pub const month_names: List<Text> = [
  "January", "February", "March", "April", "May", "June", "July", "August", "September", "October",
  "November", "December",
]

const weekday_names: List<Text> = [
  "Monday", "Tuesday", "Wednesday", "Thursday", "Friday", "Saturday", "Sunday",
]

// A span has the day `from`, and stops short of `until`.
pub data Span { from: Day, until: Day }

pub fn Span.has(self, day: Day) -> Bool { @from <= day < @until }

pub fn Span.length(self) -> Int { max(0, @until - @from) }

pub fn Span.moved(self, shift: Int) -> Span { Span { from: @from + shift, until: @until + shift } }

pub fn Span.shared_with(self, other: Span) -> Span {
  claim every day: Day { result.has(day) == (@has(day) and other.has(day)) }

  Span { from: max(@from, other.from), until: min(@until, other.until) }
}

pub fn Span.in_words(self) -> Text { "{short(@from)} to {short(@until - 1)}" }

// A date that comes round every year, as a frost does.
pub data Yearly is Json { month: Int, day: Int }
  where 1 <= month <= 12 and 1 <= day <= days_in_month(month)

// February 29 is left out, since it doesn't come every year.
pub table days_in_month(month: Int) -> Int {
  2                 => 28
  4 or 6 or 9 or 11 => 30
  else              => 31
}

pub fn Yearly.in_year(self, year: Int) -> FarmDay {
  require 1999 <= year <= 2202
  claim never panics

  day_of(year, @month, @day)
}

pub fn Yearly.in_words(self) -> Text { "{month_names[@month - 1]} {@day}" }

pub fn day_of(year: Int, month: Int, day: Int) -> Day {
  (time.Date.of(year, month, day) else panic("there is no such date")).day_number()
}

pub fn date_of(day: Day) -> time.Date { time.Date.from_day_number(day) }

pub fn month_name(day: Day) -> Text { month_names[date_of(day).month - 1] }

pub fn weekday_name(day: Day) -> Text { weekday_names[date_of(day).weekday() - 1] }

// As in "Sep 18".
pub fn short(day: Day) -> Text { "{month_name(day).first_bytes(3)} {date_of(day).day}" }

// As in "September 18".
pub fn month_and_day(day: Day) -> Text { "{month_name(day)} {date_of(day).day}" }

// As in "Saturday, September 18, 2027".
pub fn long(day: Day) -> Text {
  "{weekday_name(day)}, {month_and_day(day)}, {date_of(day).year}"
}
