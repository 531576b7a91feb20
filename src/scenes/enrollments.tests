// Enrolling and resetting pupils.
import tasks
import server/scenarios
import ../test_pupil
import ./scene {
  ask_for_item, connect, do_item, reconnect, restart, send, sign_in_teacher, total_of_ratings,
  with_ann, with_server,
}

with scenarios

test "enrolled pupils are listed by name, and survive a power failure" {
  with_server(() => {
    connect()
    for name in ["bo", "ann"] { expect send("teacher", "ENROLL {name}") == "OK" }
    expect send("teacher", "ENROLL ann") == "ERR exists"
    expect send("teacher", "ENROLL Ann") == "ERR bad"

    restart(:power_failure)
    expect send("teacher", "PUPILS") == "OK 2\nann 2000\nbo 2000"
  })
}

test "when several clients enroll one name at once, only one succeeds" {
  with_server(() => {
    for i in 0..3 { sign_in_teacher("client-{i}") }
    replies = simulate(only: [], () => tasks.map_index(3, i => send("client-{i}", "ENROLL ann")))
    expect replies.sorted() == ["ERR exists", "ERR exists", "OK"]
  })
}

test "a reset clears one pupil's ratings and open item, and no other rating" {
  with_ann(() => {
    expect send("teacher", "ENROLL bo") == "OK"
    for name in ["ann", "bo"] { _ = do_item(name, known: []) }
    open = ask_for_item("ann")
    others = ["TYPES", "RATINGS bo"].map(request => send("teacher", request))

    expect send("teacher", "RESET ann") == "OK"
    expect send("teacher", "RESET cy") == "ERR missing"
    restart(:power_failure)

    expect send("teacher", "RATINGS ann") == "OK 1\noverall 2000 0 0"
    expect send("teacher", "WEAKEST ann") == "OK 0"
    expect ["TYPES", "RATINGS bo"].map(request => send("teacher", request)) == others
    expect send("tablet", "ANSWER ann 2 {open.answer}") == "ERR stale"
    expect send("tablet", "NEXT ann").starts_with("OK 3 ")
  })
}

test "a reset that races an answer leaves a fresh pupil, and the type moves only if it counted" {
  with_ann(() => {
    total = total_of_ratings()
    item = ask_for_item("ann")
    requests = [("teacher", "RESET ann"), ("tablet", "ANSWER ann 1 {item.answer}")]
    replies =
      simulate(only: [], () => tasks.map(requests, ((name, request)) => send(name, request)))

    expect replies[0] == "OK"
    expect send("teacher", "RATINGS ann") == "OK 1\noverall 2000 0 0"
    change = if replies[1] == "ERR stale" {
      0
    } else {
      test_pupil.number(replies[1].words().list()[3])
    }

    expect total_of_ratings() == total - change
  })
}

test "whatever fails, an enrollment or a reset is all or nothing, and a confirmed one is kept" {
  with_ann(() => {
    _ = do_item("ann", known: [])
    (request, report) = each(("ENROLL bo", "RATINGS bo"), ("RESET ann", "RATINGS ann"))
    before = send("teacher", report)
    reply = simulate(() => send("teacher", request))

    reconnect()
    after = send("teacher", report)
    expect after == "OK 1\noverall 2000 0 0" or (after == before and reply != "OK")
  })
}
