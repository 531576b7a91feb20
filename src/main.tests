// These tests run the real main on a simulated network, disk and clock.
import tasks
import server/scenarios { checkpoint, power_loss, send_sigterm, start, wait, write_bytes }

with scenarios

const teacher_token = "teacher-0123456789abcdef"
const tablet_token = "tablet-0123456789abcdef"

fn with_server(scene: fn()) {
  scenarios.run(
    main,
    settings: [
      "--listen",
      "127.0.0.1:8090",
      "TEACHER_TOKENS=jones:{teacher_token}",
      "TABLET_TOKENS=room-1:{tablet_token}",
    ],
    scene,
  )
}

// Sends a request on the named connection, which stays open. Returns the reply, which is empty if
// there wasn't one.
fn send(connection: Str, request: Str) -> Text {
  write_bytes(connection, "{request}\n", 10s).bytes().utf8_lossy().trim_end()
}

fn sign_in_teacher(connection: Str) { expect send(connection, "TEACHER {teacher_token}") == "OK" }
fn sign_in_tablet(connection: Str) { expect send(connection, "TABLET {tablet_token}") == "OK" }

test "enrolled pupils are listed by name, and survive a power failure" {
  with_server(() => {
    sign_in_teacher("before")
    for name in ["bo", "ann"] { expect send("before", "ENROLL {name}") == "OK" }
    expect send("before", "ENROLL ann") == "ERR exists"
    expect send("before", "ENROLL Ann") == "ERR bad"

    power_loss()
    start([])
    sign_in_teacher("after")
    expect send("after", "PUPILS") == "OK 2\nann\nbo"
  })
}

test "when several clients enroll one name at once, only one succeeds" {
  with_server(() => {
    for i in 0..3 { sign_in_teacher("client-{i}") }
    replies = simulate(only: [], () => tasks.map_index(3, i => send("client-{i}", "ENROLL ann")))
    expect replies.sorted() == ["ERR exists", "ERR exists", "OK"]
  })
}

test "a line that isn't a request closes the connection, and the lines after it aren't run" {
  with_server(() => {
    (line, refusal) = each(("HELLO", "ERR unknown\n"), ("x".repeat(300), "ERR too_long\n"))
    for name in ["stranger", "client"] { sign_in_teacher(name) }
    reply = write_bytes("stranger", "{line}\nENROLL ann\n", 1s)
    expect reply.bytes() == refusal.bytes
    expect reply.is_closed()
    expect send("client", "PUPILS") == "OK 0"
  })
}

test "a shutdown doesn't wait for an idle client" {
  with_server(() => {
    sign_in_teacher("client")
    expect send("client", "ENROLL ann") == "OK"
    since = checkpoint()
    send_sigterm()
    expect since.exit_codes() == [0]
    expect checkpoint().at - since.at < 1000
  })
}

test "a connection that doesn't begin with the right token is closed" {
  with_server(() => {
    since = checkpoint()
    line =
      each("PUPILS", "", "TEACHER", "TEACHER x", "TEACHER {tablet_token}", "TABLET {teacher_token}")
    reply = write_bytes("stranger", "{line}\nENROLL ann\n", 1s)
    expect reply.bytes() == "ERR token\n"
    expect reply.is_closed()
    for token in [teacher_token, tablet_token] { expect not since.was_logged(token) }

    sign_in_teacher("teacher")
    expect send("teacher", "PUPILS") == "OK 0"
  })
}

test "a tablet can't make a teacher's requests" {
  with_server(() => {
    sign_in_tablet("tablet")
    for request in ["ENROLL ann", "PUPILS"] { expect send("tablet", request) == "ERR denied" }
  })
}

test "a client has ten seconds to sign in, and may then be idle for a lesson" {
  with_server(() => {
    sign_in_teacher("teacher")
    expect not write_bytes("stranger", "", 1s).is_closed()
    wait(10s)
    expect write_bytes("stranger", "", 1s).is_closed()

    wait(50m, jumps: 5)
    expect send("teacher", "PUPILS") == "OK 0"
  })
}

test "the server won't start if a tablet's token is also a teacher's" {
  with_server(() => {
    send_sigterm()
    since = checkpoint()
    start(["TABLET_TOKENS=room-1:{teacher_token}"])
    expect since.exit_codes() == [2]
  })
}
