// The limits on a connection's lines and on its silences.
import server/scenarios { close, wait, write_bytes }
import ./scene {
  do_item, enroll_all, send, sign_in_teacher, tablet_token, teacher_token, with_ann, with_server,
}

with scenarios

test "a line that isn't a request closes the connection, and the lines after it aren't run" {
  with_server(() => {
    (line, refusal) = each(("HELLO", "ERR unknown\n"), ("x".repeat(2100), "ERR too_long\n"))
    for name in ["stranger", "client"] { sign_in_teacher(name) }
    reply = write_bytes("stranger", "{line}\nENROLL ann\n", 1s)
    expect reply.bytes() == refusal.bytes
    expect reply.is_closed()
    expect send("client", "PUPILS") == "OK 0"
  })
}

test "spaces and tabs around a request's words don't change its reply" {
  with_ann(() => {
    _ = do_item("ann", known: [])
    plain = send("teacher", "RATINGS ann")
    expect plain.starts_with("OK 2\n") and send("teacher", "  RATINGS\tann ") == plain
  })
}

test "a teacher's line may have 2,048 bytes and a tablet's 256, not counting LF or CR LF" {
  with_ann(() => {
    (connection, request, reply, limit) =
      each(("teacher", "PUPILS", "OK 1\nann 2000", 2048), ("tablet", "NEXT bo", "ERR missing", 256))
    ending = each("", "\r")
    expect send(connection, "{request}{ending}") == reply
    expect send(connection, "{request.pad_end(limit)}{ending}") == reply
    expect send(connection, "{request.pad_end(limit + 1)}{ending}") == "ERR too_long"
  })
}

test "a sign-in line may have 256 bytes, even a teacher's" {
  with_server(() => {
    line = each("TEACHER {teacher_token}", "TABLET {tablet_token}")
    expect send("fits", line.pad_end(256)) == "OK"
    expect send("too long", line.pad_end(257)) == "ERR too_long"
  })
}

test "a teacher needn't wait for the reply to their sign-in before sending a long line" {
  with_server(() => {
    expect send("teacher", "TEACHER {teacher_token}\n{"PUPILS".pad_end(2048)}") == "OK\nOK 0"
  })
}

test "one line holds an assignment for a large class" {
  with_ann(() => {
    class = List.filled_by(
      60,
      index => "a".repeat(index / 2 + 1).pad_end(32, if index % 2 == 0 { 'b' } else { 'c' }),
    )
    enroll_all(class)
    request = "ASSIGN {class.join(",")} short_multiplication 100"
    expect request.size == 2011 and send("teacher", request) == "OK"
    expect send("teacher", "ASSIGNMENTS").starts_with("OK 60\n")
  })
}

test "a client has ten seconds to sign in, and may then be idle for a lesson" {
  with_server(() => {
    sign_in_teacher("teacher")
    expect not write_bytes("stranger", "", 1s).is_closed()
    wait(10s)
    expect write_bytes("stranger", "", 1s).is_closed()

    wait(50m, jumps: 5)
    expect send("teacher", "PUPILS") == "OK 0"
  })
}

test "a client that has signed in is closed after an hour of silence" {
  with_ann(() => {
    wait(59m, jumps: 5)
    expect not write_bytes("tablet", "", 1s).is_closed()
    wait(1m, jumps: 2)
    expect write_bytes("tablet", "", 1s).is_closed()
  })
}

test "a request that's cut short isn't run, and one that stalls is closed after 30 seconds" {
  with_ann(() => {
    _ = do_item("ann", known: [])
    report = send("teacher", "RATINGS ann")
    for name in ["dropped", "stalled"] {
      sign_in_teacher(name)
      expect not write_bytes(name, "RESET ann", 1s).is_closed()
    }

    close("dropped")
    expect not write_bytes("stalled", "", 28s).is_closed()
    expect write_bytes("stalled", "", 2s).is_closed()
    expect send("teacher", "RATINGS ann") == report
  })
}
