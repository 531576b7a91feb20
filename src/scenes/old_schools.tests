// Schools that earlier builds saved still open.
import server/scenarios { checkpoint, move_clock, start }
import ./scene { ask_for_items, connect, do_item, every_type, next_item, restart, send, with_files }

with scenarios

// Opens a data folder that an earlier build left at a shutdown, on this date or else the scene's.
fn with_old_school(files: [(Str, [u8])], date: Moment? = none, scene: fn()) {
  paths = files.map(((name, _)) => "data/{name}")
  with_files(
    List.filled_by(files.size, at => (paths[at][..], files[at].1)),
    autostart: false,
    () => {
      if date is some(opening) { move_clock(opening - Moment.from_ms(checkpoint().at)) }
      start([])
      connect()
      scene()
    },
  )
}

// A folder's reports.txt has what the earlier build replied, for the school and for these pupils.
fn expect_reports_as_saved(names: [Text]) {
  var requests: List<Text> = ["PUPILS", "TYPES", "ASSIGNMENTS"]
  for name in names { requests += ["RATINGS {name}", "WEAKEST {name}"] }

  expect requests.map(request => "{send("teacher", request)}\n").join("")
    == scenarios.read_file("data/reports.txt")
}

// The last builds without assignments and without removals saved these. In the first, ann had got
// one item wrong, and had 15 - 9 open. In the second, ann and bo had an assignment, and ann had
// 4 x 5 open. Both schools' clocks were a minute short of this date.
const school_before_assignments = embed "../old_schools/before_assignments/"
const school_before_removals = embed "../old_schools/before_removals/"
const a_minute_later = Moment.from_seconds(1_800_000_060)

test "a school that was saved before assignments opens with none, and its open item is ordinary" {
  with_old_school(school_before_assignments, a_minute_later, () => {
    expect send("teacher", "ASSIGNMENTS") == "OK 0"
    expect send("teacher", "RATINGS ann") == "OK 2\noverall 1939 0 1\nadd_2_digit 1939 0 1"
    expect send("teacher", "ASSIGN ann subtract_to_20 1") == "OK"
    expect send("tablet", "ANSWER ann 2 -1") == "OK wrong 6 -66 1873"
    expect send("teacher", "ASSIGNMENTS") == "OK 1\nann subtract_to_20 1 0 0"
  })
}

test "a school that was saved before removals opens, and its pupils can be removed" {
  with_old_school(school_before_removals, a_minute_later, () => {
    expect send("teacher", "PUPILS") == "OK 2\nann 2000\nbo 2000"
    for verb in ["REMOVE", "ENROLL"] { expect send("teacher", "{verb} ann") == "OK" }
    expect send("teacher", "ASSIGNMENTS") == "OK 1\nbo tables_to_5 5 0 0"
    expect send("tablet", "ANSWER ann 1 20") == "ERR stale"
    _ = next_item("ann", 2)
  })
}

// The last build without steps saved these schools of 30. In the first, they'd taken turns at 40
// items, and got only add_to_10 right. In the second, each in turn had answered up to 300, and got
// only the first four types wrong.
const stuck_school = embed "../old_schools/stuck/"
const spoiled_school = embed "../old_schools/spoiled/"
const class: List<Text> = List.filled_by(30, index => "pupil-{index}")

test "a class that an earlier build left stuck starts at the first step, and moves on" {
  with_old_school(stuck_school, () => {
    expect_reports_as_saved(class)
    known = every_type()
    for _ in 0..3 {
      expect do_item("pupil-0", known) is "add_to_10" | "subtract_to_10"
    }

    // The pupils aren't placed again.
    restart(each(:shutdown, :kill))
    for _ in 0..3 { _ = do_item("pupil-0", known) }
    expect do_item("pupil-0", known) is "subtract_to_10" | "add_to_20" | "subtract_to_20"
  })
}

test "where an earlier build's ratings were spoiled, a beginner soon gets an item they can do" {
  with_old_school(spoiled_school, () => {
    expect_reports_as_saved(class)
    expect send("teacher", "ENROLL ann") == "OK"
    known: List<Text> = ["add_to_10", "subtract_to_10"]
    expect List.filled_by(4, _ => do_item("ann", known)).any(kind => known.has(kind))
  })
}

// The first build that saved rows saved this one. ann had got 11 items right. bo had been sent all
// 45 items of add_to_10, four minutes before this date, and had then been removed.
const school_in_rows = embed "../old_schools/in_rows/"
const four_minutes_later = Moment.from_seconds(1_799_348_429)

test "a school that was saved in rows keeps its steps, and a removed pupil's windows and numbers" {
  with_old_school(school_in_rows, four_minutes_later, () => {
    expect_reports_as_saved(["ann"])
    _ = do_item("ann", every_type())
    for item in ask_for_items("ann", 10) {
      expect item.kind is "tables_to_5" | "add_carrying" | "subtract_borrowing"
    }

    for request in ["ENROLL bo", "ASSIGN bo add_to_10 5"] {
      expect send("teacher", request) == "OK"
    }

    expect next_item("bo", 46).kind is "add_to_20" | "subtract_to_20" | "add_2_digit"
  })
}
