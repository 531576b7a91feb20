fn suitable(step_kind: Kind, rating: Rating) -> List<Kind> {
  suitable_kinds(step_kind, rating, KindRatings.new())
}

expect suitable(:subtract_to_20, 2000) == [:add_to_20, :subtract_to_20, :add_2_digit]
expect suitable(:add_to_10, 0) == [:add_to_10, :subtract_to_10]
expect suitable(:long_multiplication, 4000) == [:short_division, :long_multiplication]

// A rating that's far from the step only picks the neighbors on its side.
expect suitable(:subtract_to_20, 0) == [:add_to_20, :subtract_to_20]
expect suitable(:subtract_to_20, 4000) == [:subtract_to_20, :add_2_digit]

expect Step.closest(2050, KindRatings.new()).kind == :subtract_to_20  // This is a tie.
expect Step.closest(2051, KindRatings.new()).kind == :add_2_digit

test "a type that has proved hard goes to stronger pupils" {
  var kinds = KindRatings.new()
  for _ in 0..30 {
    var rating: Rating = 2600
    _ = kinds.trade(:add_to_20, edit rating, false, 24)
  }

  expect not suitable_kinds(:subtract_to_20, 2000, kinds).has(:add_to_20)
  expect suitable_kinds(:subtract_to_20, 2600, kinds).has(:add_to_20)
}

// Each + is a right answer, and each - a wrong one.
fn step_after(answers: Str) -> Kind {
  var step = Step.new()
  for answer in answers.bytes { step.record(answer == '+') }

  step.kind
}

expect step_after("++") == :subtract_to_20
expect step_after("+++++") == :add_2_digit
expect step_after("++++++") == :subtract_2_digit
expect step_after("++-++") == :add_to_20
expect step_after("-----+++") == :subtract_to_10
expect step_after("+".repeat(100) + "-") == :short_division
