// These tests run the real main on a simulated network, disk and clock.
import tasks
import server/scenarios {
  checkpoint, close, kill, move_clock, power_loss, send_sigterm, start, wait, write_bytes,
  write_bytes_until,
}

with scenarios

const teacher_token = "teacher-0123456789abcdef"
const tablet_token = "tablet-0123456789abcdef"

fn with_server(scene: fn()) {
  scenarios.run(
    main,
    settings: [
      "--listen",
      "127.0.0.1:8090",
      "TEACHER_TOKENS=jones:{teacher_token}",
      "TABLET_TOKENS=room-1:{tablet_token}",
    ],
    scene,
  )
}

// Sends a request on the named connection, which stays open. Returns the reply, which is empty if
// there wasn't one.
fn send(connection: Str, request: Str) -> Text {
  write_bytes(connection, "{request}\n", 10s).bytes().utf8_lossy().trim_end()
}

fn sign_in_teacher(connection: Str) { expect send(connection, "TEACHER {teacher_token}") == "OK" }
fn sign_in_tablet(connection: Str) { expect send(connection, "TABLET {tablet_token}") == "OK" }

// Replaces the connections "teacher" and "tablet", which a restart may have broken.
fn reconnect() {
  for connection in ["teacher", "tablet"] { close(connection) }

  sign_in_teacher("teacher")
  sign_in_tablet("tablet")
}

// Runs a scene in which ann is enrolled.
fn with_ann(scene: fn()) {
  with_server(() => {
    sign_in_teacher("teacher")
    sign_in_tablet("tablet")
    expect send("teacher", "ENROLL ann") == "OK"
    scene()
  })
}

// A new pupil suits add_to_20 and subtract_to_20, which have 180 items and a window of ten minutes,
// and add_2_digit. Asks for 400 items, which is enough to use up the first two, and returns those.
fn small_items(name: Str) -> List<Text> {
  requests = "NEXT {name}\n".repeat(400)
  reply =
    write_bytes_until("tablet", requests, 60s, reply => reply.bytes().count(b => b == '\n') == 400)
  text = reply.bytes().utf8_lossy()
  expect text.lines().size == 400 and text.lines().all(line => line.starts_with("OK "))
  text.lines()
    .filter(line => line.contains("_to_20"))
    .map(line => line.words().list()[3..].join(" "))
}

test "enrolled pupils are listed by name, and survive a power failure" {
  with_server(() => {
    sign_in_teacher("before")
    for name in ["bo", "ann"] { expect send("before", "ENROLL {name}") == "OK" }
    expect send("before", "ENROLL ann") == "ERR exists"
    expect send("before", "ENROLL Ann") == "ERR bad"

    power_loss()
    start([])
    sign_in_teacher("after")
    expect send("after", "PUPILS") == "OK 2\nann\nbo"
  })
}

test "when several clients enroll one name at once, only one succeeds" {
  with_server(() => {
    for i in 0..3 { sign_in_teacher("client-{i}") }
    replies = simulate(only: [], () => tasks.map_index(3, i => send("client-{i}", "ENROLL ann")))
    expect replies.sorted() == ["ERR exists", "ERR exists", "OK"]
  })
}

test "a line that isn't a request closes the connection, and the lines after it aren't run" {
  with_server(() => {
    (line, refusal) = each(("HELLO", "ERR unknown\n"), ("x".repeat(300), "ERR too_long\n"))
    for name in ["stranger", "client"] { sign_in_teacher(name) }
    reply = write_bytes("stranger", "{line}\nENROLL ann\n", 1s)
    expect reply.bytes() == refusal.bytes
    expect reply.is_closed()
    expect send("client", "PUPILS") == "OK 0"
  })
}

test "a shutdown doesn't wait for an idle client" {
  with_server(() => {
    sign_in_teacher("client")
    expect send("client", "ENROLL ann") == "OK"
    since = checkpoint()
    send_sigterm()
    expect since.exit_codes() == [0]
    expect checkpoint().at - since.at < 1000
  })
}

test "a connection that doesn't begin with the right token is closed" {
  with_server(() => {
    since = checkpoint()
    line =
      each("PUPILS", "", "TEACHER", "TEACHER x", "TEACHER {tablet_token}", "TABLET {teacher_token}")
    reply = write_bytes("stranger", "{line}\nENROLL ann\n", 1s)
    expect reply.bytes() == "ERR token\n"
    expect reply.is_closed()
    for token in [teacher_token, tablet_token] { expect not since.was_logged(token) }

    sign_in_teacher("teacher")
    expect send("teacher", "PUPILS") == "OK 0"
  })
}

test "a tablet can't make a teacher's requests" {
  with_server(() => {
    sign_in_tablet("tablet")
    for request in ["ENROLL ann", "PUPILS"] { expect send("tablet", request) == "ERR denied" }
  })
}

test "a client has ten seconds to sign in, and may then be idle for a lesson" {
  with_server(() => {
    sign_in_teacher("teacher")
    expect not write_bytes("stranger", "", 1s).is_closed()
    wait(10s)
    expect write_bytes("stranger", "", 1s).is_closed()

    wait(50m, jumps: 5)
    expect send("teacher", "PUPILS") == "OK 0"
  })
}

test "the server won't start if a tablet's token is also a teacher's" {
  with_server(() => {
    send_sigterm()
    since = checkpoint()
    start(["TABLET_TOKENS=room-1:{teacher_token}"])
    expect since.exit_codes() == [2]
  })
}

test "items are numbered, and are only served to a pupil who is enrolled" {
  with_ann(() => {
    for number in 1..=3 {
      expect send("tablet", "NEXT ann").starts_with("OK {number} ")
    }

    expect send("tablet", "NEXT bo") == "ERR missing"
    expect send("tablet", "NEXT") == "ERR bad"
  })
}

type Upset = shutdown | kill | power_failure | date_forward | start_on_earlier_date

test "no upset brings an item back before its window ends, or keeps it away after" {
  with_ann(() => {
    served = small_items("ann")
    expect served.size == 180 and Set.of(served).size == 180

    upset = each(Upset.all)
    match upset {
      :shutdown => send_sigterm()
      :kill => kill()
      :power_failure => power_loss()
      :date_forward => move_clock(48h)
      :start_on_earlier_date => {
        send_sigterm()
        move_clock(-48h)
      }
    }

    if upset is not :date_forward { start([]) }
    reconnect()
    wait(9m, jumps: 2)
    for _ in 0..20 { expect send("tablet", "NEXT ann").contains("add_2_digit") }

    wait(1m, jumps: 2)
    expect Set.of(small_items("ann")) == Set.of(served)
  })
}

test "two tablets that ask for one pupil at once get different items" {
  with_ann(() => {
    sign_in_tablet("other")
    replies =
      simulate(only: [], () => tasks.map(["tablet", "other"], name => send(name, "NEXT ann")))
    words = replies.sorted().map(reply => reply.words().map(word => "{word}"))
    expect words[0][1] == "1" and words[1][1] == "2" and words[0][2..] != words[1][2..]
  })
}
