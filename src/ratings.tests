fn traded(pupil: Rating, kind: Rating, is_right: Bool) -> (Int, Int) {
  var new_pupil: Rating = pupil, new_kind: Rating = kind
  _ = trade(edit new_pupil, edit new_kind, is_right, 24)
  (new_pupil, new_kind)
}

test "an even match moves half of the stake" {
  expect traded(2000, 2000, true) == (2012, 1988)
  expect traded(2000, 2000, false) == (1988, 2012)
}

test "a surprise moves more than an expected result" {
  expect traded(2000, 1800, true) == (2006, 1794)
  expect traded(2000, 1800, false) == (1982, 1818)
  expect traded(1600, 2000, true) == (1622, 1978)
  expect traded(4000, 0, false) == (3976, 24)
}

test "at the end of either range, both changes are cut short" {
  expect traded(3997, 3990, true) == (4000, 3987)
  expect traded(10, 3, true) == (13, 0)
  expect traded(3, 10, false) == (0, 13)
  expect traded(3990, 3997, false) == (3987, 4000)
  expect traded(0, 0, each(true, false)) == (0, 0)
}

test "the points follow Elo's formula" (a: u16, b: u16, is_right: Bool, stake: Stake) {
  pupil = 100 + Int(a) % 3801
  kind = 100 + Int(b) % 3801
  pupil_strength = F64(10).pow(F64(pupil) / 400.0)
  kind_strength = F64(10).pow(F64(kind) / 400.0)
  score = if is_right { 1.0 } else { 0.0 }
  exact = F64(stake) * (score - pupil_strength / (pupil_strength + kind_strength))

  // Rounding to a point can be off by 0.5, and a chance in thousandths by 0.05 more.
  expect (F64(points(pupil, kind, is_right, stake)) - exact).abs() <= 0.55
}

test "the stake falls with each answer, from 96 to 24" {
  expect Tally {}.stake() == 96
  expect Tally { right: 50, wrong: 21 }.stake() == 25
  expect Tally { right: 5000, wrong: 1000 }.stake() == 24
}
