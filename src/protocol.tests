fn parsed(line: [u8]) -> Request {
  parse(line, Reading { start_date: Moment.epoch(), uptime: 0s }, 0)
}

test "a name is 1 to 32 small letters, digits, hyphens, underscores and dots" {
  for name in ["a", "az09-_.", "a".repeat(32)] { expect parsed("ENROLL {name}") succeeds }
  for name in ["", "a".repeat(33), "Ann", "zoë", "a/b", "a:b", "a\u{0}"] {
    expect parsed("ENROLL {name}") fails :bad
  }
}

test "an argument that's missing or extra is bad, and doesn't close the connection" {
  for line in [
    "NEXT ann",
    "ANSWER ann 1 2",
    "ENROLL ann",
    "RESET ann",
    "REMOVE ann",
    "RATINGS ann",
    "WEAKEST ann",
    "ASSIGN ann add_to_10 5",
    "UNASSIGN ann add_to_10",
  ] {
    expect parsed(line) succeeds
    expect parsed("{line} 3") fails :bad
    expect parsed(line.cut_last(' ').0) fails :bad
  }

  for line in ["PUPILS ann", "TYPES ann", "ASSIGNMENTS ann bo"] { expect parsed(line) fails :bad }
}

test "an assignment needs different names, a known type and a count from 1 to 100" {
  for rest in ["ann add_to_10 1", "ann,bo,cy long_multiplication 100"] {
    expect parsed("ASSIGN {rest}") succeeds
  }

  for names in [",", "ann,", ",ann", "ann,,bo", "ann, bo", "ann,Bo", "ann,bo,ann"] {
    expect parsed("ASSIGN {names} add_to_10 5") fails :bad
  }

  for kind in ["fractions", "ADD_TO_10"] { expect parsed("ASSIGN ann {kind} 5") fails :bad }
  for count in ["0", "101", "-1", "1.5", "five", "9".repeat(20)] {
    expect parsed("ASSIGN ann add_to_10 {count}") fails :bad
  }
}

test "a line that isn't text, or that doesn't begin with a request, is unknown" {
  expect parsed(concat(["NEXT ann", [0xff]])) fails :unknown
  for line in ["", " ", "next ann", "NEXTann", "STOP"] { expect parsed(line) fails :unknown }
}
