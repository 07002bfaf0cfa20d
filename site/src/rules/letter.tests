import ./helpers { ordering, plan_of, sample_with }

fn letter_for(order: List<Text>) -> Letter {
  changed = sample_with(ordering(order) + [("mint", :plant_count, :number(10))])
  Letter.of(plan_of(changed), "Nora and Theo", "Hazel")
}

test "the letter lists what's sure, and owns up to the rest" {
  written = letter_for(["peony", "mint", "white_sunflower"])
  expect written.plain().split_text("\n\n").list() == [
    "Dear Nora and Theo,",
    "Thank you for asking me to grow the flowers for your wedding. For Saturday, September 18, 2027, I can promise you 42 stems:",
    "  Café dahlia (blush): 30 stems\n  Mountain mint (green): 12 stems",
    "You asked for 30 stems of Peony, and I cannot be sure of any. Café dahlia, in blush, will stand in for 30 of them.",
    "You asked for 45 stems of Mountain mint, and I can only be sure of 12.",
    "You asked for 40 stems of Ivory sunflower, and I cannot be sure of any.",
    "I have counted only what will be ready whether the season runs 7 days early, 7 days late or anywhere between, and have set aside 20 in every hundred for the weather and the beetles.",
    "With every good wish,\nHazel",
  ]
}

test "a letter with nothing to promise says so" {
  written = letter_for(["white_sunflower"])
  expect written.promises.is_empty() and written.paragraphs.size == 1
  expect written.opening.ends_with("I cannot promise any stems for Saturday, September 18, 2027.")
}
