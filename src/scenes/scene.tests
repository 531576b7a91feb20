// What the scenes share. A scene runs the real main on a simulated network, disk and clock.
import server/scenarios {
  close, kill, power_loss, send_sigterm, start, wait, write_bytes, write_bytes_until,
}
import ../main
import ../test_pupil { SeenItem }

pub const teacher_token = "teacher-0123456789abcdef"
pub const tablet_token = "tablet-0123456789abcdef"

pub fn with_server(scene: fn()) { with_files([], autostart: true, scene) }

pub fn with_files(files: [(Str, [u8])], autostart: Bool, scene: fn()) {
  scenarios.run(
    main.main,
    autostart: autostart,
    settings: [
      "--listen",
      "127.0.0.1:8090",
      "TEACHER_TOKENS=jones:{teacher_token}",
      "TABLET_TOKENS=room-1:{tablet_token}",
    ],
    files: files,
    scene,
  )
}

// Runs a scene in which ann is enrolled.
pub fn with_ann(scene: fn()) {
  with_server(() => {
    connect()
    expect send("teacher", "ENROLL ann") == "OK"
    scene()
  })
}

// Runs a scene in which the school has all of its 10,000 pupils: eve, pupil-0, pupil-1 and so on.
pub fn with_full_school(scene: fn()) {
  with_server(() => {
    connect()
    enroll_all(List.filled_by(9999, index => "pupil-{index}") + ["eve"])
    scene()
  })
}

// Runs a scene in which ann and bo have an assignment, and ann has its first item open.
pub fn with_assigned_item(scene: fn(SeenItem)) {
  with_ann(() => {
    expect send("teacher", "ENROLL bo") == "OK"
    expect send("teacher", "ASSIGN ann,bo tables_to_12 1") == "OK"
    scene(next_item("ann", 1))
  })
}

// Sends a request on the named connection, which stays open. Returns the reply, which is empty if
// there wasn't one.
pub fn send(connection: Str, request: Str) -> Text {
  write_bytes(connection, "{request}\n", 10s).bytes().utf8_lossy().trim_end()
}

// Sends requests without waiting between them, and returns their replies, which have a line each.
fn send_batch(connection: Str, requests: [Text]) -> List<Text> {
  received = write_bytes_until(
    connection,
    requests.map(request => "{request}\n").join(""),
    60s,
    so_far => so_far.bytes().count(byte => byte == '\n') >= requests.size,
  )
  text = received.bytes().utf8_lossy()
  replies = text.split('\n').map(line => "{line}")
  expect replies.size == requests.size + 1 and replies.last() == ""
  replies[..requests.size]
}

pub fn sign_in_teacher(connection: Str) {
  expect send(connection, "TEACHER {teacher_token}") == "OK"
}

pub fn sign_in_tablet(connection: Str) { expect send(connection, "TABLET {tablet_token}") == "OK" }

// Opens the connections "teacher" and "tablet", which most helpers use.
pub fn connect() {
  sign_in_teacher("teacher")
  sign_in_tablet("tablet")
}

// Replaces those connections, which a restart may have broken.
pub fn reconnect() {
  for connection in ["teacher", "tablet"] { close(connection) }

  connect()
}

// Starts the server with these changes to its settings, and reconnects.
pub fn start_again(settings: [Text] = []) {
  start(settings)
  reconnect()
}

pub type Stop = shutdown | kill | power_failure

// Stops the server, leaves it off for this long, and starts it again.
pub fn restart(stop: Stop, off: Duration = 0s) {
  match stop {
    :shutdown => send_sigterm()
    :kill => kill()
    :power_failure => power_loss()
  }

  wait(off, jumps: 2)
  start_again()
}

pub fn enroll_all(names: [Text]) {
  for batch in names.chunks(500) {
    expect send_batch("teacher", batch.map(name => "ENROLL {name}")).all(reply => reply == "OK")
  }
}

pub fn ask_for_item(name: Str) -> SeenItem { test_pupil.read_item(send("tablet", "NEXT {name}")) }

// Asks for the pupil's next item, which has to have this number.
pub fn next_item(name: Str, number: Int) -> SeenItem {
  item = ask_for_item(name)
  expect item.number == number
  item
}

// Asks for this many items in one batch, and answers none.
pub fn ask_for_items(name: Str, count: Int) -> List<SeenItem> {
  send_batch("tablet", List.filled(count, "NEXT {name}")).map(reply => test_pupil.read_item(reply))
}

// A pupil's change and their new rating.
pub data Points { change: Int, rating: Int }

// What an answer to an assigned item gets, if the pupil is still at their first rating.
pub const no_points = Points { change: 0, rating: 2000 }

// Answers an item, and checks how it's marked.
pub fn answer(name: Str, item: SeenItem, is_right: Bool) -> Points {
  (given, verdict) = if is_right { (item.answer, "right") } else { (item.answer + 1, "wrong") }
  reply = send("tablet", "ANSWER {name} {item.number} {given}")
  [_, _, _, change, rating] = reply.words().list() else panic("not marked: {reply}")
  points = Points { change: test_pupil.number(change), rating: test_pupil.number(rating) }
  expect reply == "OK {verdict} {item.answer} {points.change} {points.rating}"
  points
}

// Answers the pupil's next item, and gets it right if it's of one of these types. Returns its type.
pub fn do_item(name: Str, known: [Text]) -> Text {
  item = ask_for_item(name)
  _ = answer(name, item, is_right: known.has(item.kind))
  item.kind
}

// The types that suit a new pupil, and the points that a first right answer wins in each.
pub const first_points =
  Map<Text, Int>.of_pairs([("add_to_20", 14), ("subtract_to_20", 23), ("add_2_digit", 35)])

pub fn every_type() -> List<Text> { test_pupil.ratings(send("teacher", "TYPES")).keys() }

pub fn total_of_ratings() -> Int {
  ["PUPILS", "TYPES"].sum(request => test_pupil.ratings(send("teacher", request)).values().sum())
}
