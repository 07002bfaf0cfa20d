expect [0, 1, 1200].map(count => Unit.feet.counting(count)) == ["0 feet", "1 foot", "1,200 feet"]

test "a list has commas, and an \"and\" before its last item" {
  names: List<Text> = ["Ann", "Bea", "Cat", "Dee"]
  expect List.filled_by(5, count => in_a_list(names[..count]))
    == ["", "Ann", "Ann and Bea", "Ann, Bea and Cat", "Ann, Bea, Cat and Dee"]
}
