fn suitable(pupil: Rating) -> List<Kind> { suitable_kinds(pupil, KindRatings.new()) }

expect suitable(2000) == [:add_to_20, :subtract_to_20, :add_2_digit]
expect suitable(0) == [:add_to_10, :subtract_to_10]
expect suitable(4000) == [:short_division, :long_multiplication]

test "a type that has proved hard goes to stronger pupils" {
  var kinds = KindRatings.new()
  for _ in 0..30 {
    var pupil: Rating = 2600
    _ = kinds.trade(:add_to_20, edit pupil, false, 24)
  }

  expect not suitable_kinds(2000, kinds).has(:add_to_20)
  expect suitable_kinds(2600, kinds).has(:add_to_20)
}
