import ./catalog { original_flower }
import ./days { day_of }
import ./sample

expect Farm.of(Notebook()) is none
expect day_for(sample.wedding(2027), :wedding_date) == day_of(2027, 9, 18)

test "the tunnel is a bed only while she has one" {
  with_tunnel = sample.wedding(2027)
  expect beds_in(with_tunnel).map(bed => bed.feet) == [60, 40, 50, 30]
  expect Method.of(with_tunnel, original_flower("lisianthus")).is_in_tunnel

  without = with_tunnel.given(Question { topic: :has_tunnel }, :no)
  expect beds_in(without).map(bed => bed.feet) == [60, 40, 50]
  expect not Method.of(without, original_flower("lisianthus")).is_in_tunnel
}

test "a February wedding in the south belongs to the summer that began in October" {
  summer =
    summer_nearest(day_of(2028, 2, 12), Yearly { month: 10, day: 1 }, Yearly { month: 4, day: 20 })
  expect summer == Span { from: day_of(2027, 10, 1), until: day_of(2028, 4, 20) }
}

test "in the north, April and December belong to the same summer" {
  wedding = day_of(2027, each(4, 12), 12)
  summer = summer_nearest(wedding, Yearly { month: 5, day: 5 }, Yearly { month: 10, day: 10 })
  expect summer == Span { from: day_of(2027, 5, 5), until: day_of(2027, 10, 10) }
}
