// Records one answer for each letter, which is r for right or w for wrong.
fn Skills.practice(edit self, kind: Kind, overall: Rating, answers: Str) {
  for letter in answers.bytes {
    @record(kind, letter == 'r', overall, KindRatings.new().of(kind))
  }
}

test "a skill starts at the overall rating, and then moves by itself" {
  var skills = Skills.new()
  skills.practice(:add_to_10, 1500, "r")
  expect skills.by_kind[:add_to_10] == Skill { rating: 1548, tally: Tally { right: 1 } }
  skills.practice(:add_to_10, 3000, "w")
  expect skills.by_kind[:add_to_10] == Skill { rating: 1494, tally: Tally { right: 1, wrong: 1 } }
}

test "a type with no mistakes is never weak" {
  var skills = Skills.new()
  expect skills.weakest(KindRatings.new()).is_empty()
  skills.practice(:long_multiplication, 2000, "r")
  expect skills.weakest(KindRatings.new()).is_empty()
}

test "the three weakest come worst first, and an easy type that was mastered isn't one" {
  var skills = Skills.new()
  skills.practice(:add_to_10, 1700, "wrrrrrrrrr")
  skills.practice(:tables_to_5, 2400, "rwrrwrrwrr")
  skills.practice(:add_carrying, 2400, "wwrwwwrwww")
  skills.practice(:subtract_borrowing, 2400, "rwrwrwrwrw")
  expect skills.weakest(KindRatings.new()) == [:add_carrying, :subtract_borrowing, :tables_to_5]
}

test "of two types that are equally weak, the earlier comes first" {
  var skills = Skills.new()
  skills.practice(:subtract_to_10, 1600, "w")
  skills.practice(:add_to_10, 1500, "w")
  expect skills.weakest(KindRatings.new()) == [:add_to_10, :subtract_to_10]
}

test "the weakest types go by the types' current ratings" {
  var skills = Skills.new(), kinds = KindRatings.new(), other_pupil: Rating = 1500
  skills.practice(:add_to_10, 1550, "w")
  skills.practice(:subtract_to_10, 1600, "w")
  expect skills.weakest(kinds) == [:subtract_to_10, :add_to_10]

  _ = kinds.trade(:add_to_10, edit other_pupil, false, 96)
  expect skills.weakest(kinds) == [:add_to_10, :subtract_to_10]
}
