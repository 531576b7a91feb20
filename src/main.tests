// These tests run the real main on a simulated network, disk and clock.
import tasks
import server/scenarios { checkpoint, power_loss, send_sigterm, start, write_bytes }

with scenarios

fn with_server(scene: fn()) {
  scenarios.run(main, settings: ["--listen", "127.0.0.1:8090"], scene)
}

// Sends a request on the named connection, which stays open. Returns the reply, which is empty if
// there wasn't one.
fn send(connection: Str, request: Str) -> Text {
  write_bytes(connection, "{request}\n", 10s).bytes().utf8_lossy().trim_end()
}

test "enrolled pupils are listed by name, and survive a power failure" {
  with_server(() => {
    for name in ["bo", "ann"] { expect send("before", "ENROLL {name}") == "OK" }
    expect send("before", "ENROLL ann") == "ERR exists"
    expect send("before", "ENROLL Ann") == "ERR bad"

    power_loss()
    start([])
    expect send("after", "PUPILS") == "OK 2\nann\nbo"
  })
}

test "when several clients enroll one name at once, only one succeeds" {
  with_server(() => {
    replies = simulate(only: [], () => tasks.map_index(3, i => send("client-{i}", "ENROLL ann")))
    expect replies.sorted() == ["ERR exists", "ERR exists", "OK"]
  })
}

test "a line that isn't a request closes the connection, and the lines after it aren't run" {
  with_server(() => {
    (line, refusal) = each(("HELLO", "ERR unknown\n"), ("x".repeat(300), "ERR too_long\n"))
    reply = write_bytes("stranger", "{line}\nENROLL ann\n", 1s)
    expect reply.bytes() == refusal.bytes
    expect reply.is_closed()
    expect send("client", "PUPILS") == "OK 0"
  })
}

test "a shutdown doesn't wait for an idle client" {
  with_server(() => {
    expect send("client", "ENROLL ann") == "OK"
    since = checkpoint()
    send_sigterm()
    expect since.exit_codes() == [0]
    expect checkpoint().at - since.at < 1000
  })
}
