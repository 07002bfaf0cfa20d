expect long(day_of(2027, 9, 18)) == "Saturday, September 18, 2027"
expect short(day_of(2028, 2, 28) + 1) == "Feb 29"
expect Span { from: day_of(2027, 8, 30), until: day_of(2027, 9, 2) }.in_words() == "Aug 30 to Sep 1"

test "spans that only touch share no day" {
  week = Span { from: 0, until: 7 }
  expect week.shared_with(Span { from: 7, until: 9 }).length() == 0
  expect week.shared_with(Span { from: 20, until: 30 }).length() == 0
  expect week.shared_with(Span { from: 5, until: 9 }).length() == 2
}

test "every yearly date falls in a common year" (date: Yearly) {
  expect date_of(date.in_year(2027)).day == date.day
}
