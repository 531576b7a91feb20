// What the scenes share. A scene runs the real main on a simulated network, disk and clock.
import server/scenarios { close, start, wait, write_bytes }
import ../main
import ../test_pupil { SeenItem }

pub const teacher_token = "teacher-0123456789abcdef"
pub const tablet_token = "tablet-0123456789abcdef"

pub fn with_server(scene: fn()) { with_files([], scene) }

pub fn with_files(files: [(Str, [u8])], scene: fn()) {
  scenarios.run(
    main.main,
    settings: [
      "--listen",
      "127.0.0.1:8090",
      "TEACHER_TOKENS=jones:{teacher_token}",
      "TABLET_TOKENS=room-1:{tablet_token}",
    ],
    files: files,
    scene,
  )
}

// Runs a scene in which ann is enrolled.
pub fn with_ann(scene: fn()) {
  with_server(() => {
    sign_in_teacher("teacher")
    sign_in_tablet("tablet")
    expect send("teacher", "ENROLL ann") == "OK"
    scene()
  })
}

// Runs a scene in which ann and bo have an assignment, and ann has its first item open.
pub fn with_assigned_item(scene: fn(SeenItem)) {
  with_ann(() => {
    expect send("teacher", "ENROLL bo") == "OK"
    expect send("teacher", "ASSIGN ann,bo tables_to_12 1") == "OK"
    scene(next_item("ann", 1))
  })
}

// Sends a request on the named connection, which stays open. Returns the reply, which is empty if
// there wasn't one.
pub fn send(connection: Str, request: Str) -> Text {
  write_bytes(connection, "{request}\n", 10s).bytes().utf8_lossy().trim_end()
}

pub fn sign_in_teacher(connection: Str) {
  expect send(connection, "TEACHER {teacher_token}") == "OK"
}

pub fn sign_in_tablet(connection: Str) { expect send(connection, "TABLET {tablet_token}") == "OK" }

// Replaces the connections "teacher" and "tablet", which a restart may have broken.
pub fn reconnect() {
  for connection in ["teacher", "tablet"] { close(connection) }

  sign_in_teacher("teacher")
  sign_in_tablet("tablet")
}

pub fn start_after(off: Duration) {
  wait(off, jumps: 2)
  start([])
  reconnect()
}

// Asks for the pupil's next item, which has to have this number.
pub fn next_item(name: Str, number: Int) -> SeenItem {
  item = test_pupil.read_item(send("tablet", "NEXT {name}"))
  expect item.number == number
  item
}

pub fn answer_wrongly(name: Str) {
  item = test_pupil.read_item(send("tablet", "NEXT {name}"))
  expect send("tablet", "ANSWER {name} {item.number} -1").starts_with("OK wrong")
}

// Answers an item that has to be marked as assigned, for a pupil who is still rated 2000.
pub fn answer_assigned(name: Str, item: SeenItem, is_right: Bool) {
  (given, verdict) = if is_right { (item.answer, "right") } else { (item.answer + 1, "wrong") }
  expect send("tablet", "ANSWER {name} {item.number} {given}")
    == "OK {verdict} {item.answer} 0 2000"
}

// Answers the pupil's next item, and gets it right if it's of one of these types. Returns its type.
pub fn do_item(name: Str, known: [Text]) -> Text {
  item = test_pupil.read_item(send("tablet", "NEXT {name}"))
  (given, verdict) = if known.has(item.kind) { (item.answer, "right") } else { (-1, "wrong") }
  expect send("tablet", "ANSWER {name} {item.number} {given}").starts_with("OK {verdict} ")
  item.kind
}

// The types that suit a new pupil, and the points that a first right answer wins in each.
pub const first_points =
  Map<Text, Int>.of_pairs([("add_to_20", 14), ("subtract_to_20", 23), ("add_2_digit", 35)])

pub fn every_type() -> List<Text> { test_pupil.ratings(send("teacher", "TYPES")).keys() }

pub fn total_of_ratings() -> Int {
  ["PUPILS", "TYPES"].sum(request => test_pupil.ratings(send("teacher", request)).values().sum())
}
