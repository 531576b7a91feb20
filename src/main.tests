// These tests run the real main on a simulated network, disk and clock.
import tasks
import server/scenarios { checkpoint, send_sigterm, set_disk_fault }
import ./scenes/scene {
  answer, ask_for_item, connect, do_item, enroll_all, first_points, next_item, no_points, reconnect,
  restart, send, sign_in_teacher, start_again, total_of_ratings, with_ann, with_assigned_item,
  with_full_school, with_server,
}
import ./test_pupil { SeenItem }

with scenarios

test "enrolled pupils are listed by name, and survive a power failure" {
  with_server(() => {
    connect()
    for name in ["bo", "ann"] { expect send("teacher", "ENROLL {name}") == "OK" }
    expect send("teacher", "ENROLL ann") == "ERR exists"
    expect send("teacher", "ENROLL Ann") == "ERR bad"

    restart(:power_failure)
    expect send("teacher", "PUPILS") == "OK 2\nann 2000\nbo 2000"
  })
}

test "when several clients enroll one name at once, only one succeeds" {
  with_server(() => {
    for i in 0..3 { sign_in_teacher("client-{i}") }
    replies = simulate(only: [], () => tasks.map_index(3, i => send("client-{i}", "ENROLL ann")))
    expect replies.sorted() == ["ERR exists", "ERR exists", "OK"]
  })
}

test "a shutdown doesn't wait for an idle client" {
  with_server(() => {
    sign_in_teacher("client")
    expect send("client", "ENROLL ann") == "OK"
    since = checkpoint()
    send_sigterm()
    expect since.exit_codes() == [0]
    expect checkpoint().at - since.at < 1000
  })
}

test "a shutdown ends, and loses nothing, even if the disk is full or slow" {
  with_ann(() => {
    set_disk_fault(each(:full, :slow(3s)))
    since = checkpoint()
    send_sigterm()
    expect since.exit_codes() == [0]
    expect checkpoint().at - since.at < 30_000

    set_disk_fault(:ok)
    start_again()
    expect send("teacher", "PUPILS") == "OK 1\nann 2000"
  })
}

test "each data folder holds a school of its own" {
  with_ann(() => {
    start_again(["--listen", "127.0.0.1:8090", "--data", "other"])
    expect send("teacher", "PUPILS") == "OK 0"

    start_again(["--listen", "127.0.0.1:8090", "--data", "data"])
    expect send("teacher", "PUPILS") == "OK 1\nann 2000"
  })
}

test "a reset clears one pupil's ratings and open item, and no other rating" {
  with_ann(() => {
    expect send("teacher", "ENROLL bo") == "OK"
    for name in ["ann", "bo"] { _ = do_item(name, known: []) }
    open = ask_for_item("ann")
    others = ["TYPES", "RATINGS bo"].map(request => send("teacher", request))

    expect send("teacher", "RESET ann") == "OK"
    expect send("teacher", "RESET cy") == "ERR missing"
    restart(:power_failure)

    expect send("teacher", "RATINGS ann") == "OK 1\noverall 2000 0 0"
    expect send("teacher", "WEAKEST ann") == "OK 0"
    expect ["TYPES", "RATINGS bo"].map(request => send("teacher", request)) == others
    expect send("tablet", "ANSWER ann 2 {open.answer}") == "ERR stale"
    expect send("tablet", "NEXT ann").starts_with("OK 3 ")
  })
}

test "every report is the same after a restart, from a snapshot or from the log" {
  with_ann(() => {
    for _ in 0..5 { _ = do_item("ann", known: []) }
    open = ask_for_item("ann")
    requests = ["PUPILS", "TYPES", "RATINGS ann", "WEAKEST ann"]
    reports = requests.map(request => send("teacher", request))

    restart(each(:shutdown, :power_failure))
    expect requests.map(request => send("teacher", request)) == reports
    expect send("tablet", "ANSWER ann 6 {open.answer}").starts_with("OK right")
  })
}

test "whatever fails, an enrollment or a reset is all or nothing, and a confirmed one is kept" {
  with_ann(() => {
    _ = do_item("ann", known: [])
    (request, report) = each(("ENROLL bo", "RATINGS bo"), ("RESET ann", "RATINGS ann"))
    before = send("teacher", report)
    reply = simulate(() => send("teacher", request))

    reconnect()
    after = send("teacher", report)
    expect after == "OK 1\noverall 2000 0 0" or (after == before and reply != "OK")
  })
}

test "a reset that races an answer leaves a fresh pupil, and the type moves only if it counted" {
  with_ann(() => {
    total = total_of_ratings()
    item = ask_for_item("ann")
    requests = [("teacher", "RESET ann"), ("tablet", "ANSWER ann 1 {item.answer}")]
    replies =
      simulate(only: [], () => tasks.map(requests, ((name, request)) => send(name, request)))

    expect replies[0] == "OK"
    expect send("teacher", "RATINGS ann") == "OK 1\noverall 2000 0 0"
    change = if replies[1] == "ERR stale" {
      0
    } else {
      test_pupil.number(replies[1].words().list()[3])
    }

    expect total_of_ratings() == total - change
  })
}

test "an assignment goes to all of its pupils or none, and is listed by name and then by age" {
  with_ann(() => {
    for name in ["ann-b", "al"] { expect send("teacher", "ENROLL {name}") == "OK" }
    expect send("teacher", "ASSIGN ann-b,ann tables_to_5 10") == "OK"
    expect send("teacher", "ASSIGN al,ann tables_to_5 5") == "ERR exists"
    expect send("teacher", "ASSIGN al,ann,zed tables_to_5 5") == "ERR missing"
    expect send("teacher", "ASSIGN ann,al add_to_10 100") == "OK"
    expect send("teacher", "ASSIGNMENTS") == """
      OK 4
      al add_to_10 100 0 0
      ann tables_to_5 10 0 0
      ann add_to_10 100 0 0
      ann-b tables_to_5 10 0 0
      """
    expect send("teacher", "ASSIGNMENTS al") == "OK 1\nal add_to_10 100 0 0"
    expect send("teacher", "ASSIGNMENTS zed") == "ERR missing"

    expect send("teacher", "RESET ann") == "OK"
    expect send("teacher", "ASSIGNMENTS") == "OK 2\nal add_to_10 100 0 0\nann-b tables_to_5 10 0 0"
  })
}

test "removing an assignment leaves the others in their order" {
  with_ann(() => {
    for kind in ["tables_to_5", "add_to_20", "add_to_10"] {
      expect send("teacher", "ASSIGN ann {kind} 5") == "OK"
    }

    expect send("teacher", "UNASSIGN ann tables_to_5") == "OK"
    expect send("teacher", "UNASSIGN ann tables_to_5") == "ERR missing"
    expect send("teacher", "UNASSIGN zed add_to_10") == "ERR missing"
    expect send("teacher", "UNASSIGN zed fractions") == "ERR bad"
    expect send("teacher", "ASSIGNMENTS") == "OK 2\nann add_to_20 5 0 0\nann add_to_10 5 0 0"
  })
}

test "three pupils are set practice, do it and are followed up, through a kill and a reset" {
  with_ann(() => {
    for name in ["bob", "cy"] { expect send("teacher", "ENROLL {name}") == "OK" }

    // Assigned answers move only the assignment, and the pupil's rating in that type.
    expect send("teacher", "ASSIGN ann,bob long_multiplication 3") == "OK"
    for number in [1, 2] {
      item = next_item("ann", number)
      expect item.kind == "long_multiplication"
      expect answer("ann", item, is_right: number == 1) == no_points
    }

    expect send("teacher", "ASSIGNMENTS")
      == "OK 2\nann long_multiplication 3 1 1\nbob long_multiplication 3 0 0"
    expect send("teacher", "RATINGS ann") == "OK 2\noverall 2000 0 0\nlong_multiplication 2096 1 1"
    expect test_pupil.ratings(send("teacher", "TYPES"))["long_multiplication"] == 3000

    // A dropped item doesn't count, and ordinary items follow a finished assignment.
    dropped = next_item("ann", 3)
    third = next_item("ann", 4)
    expect dropped.kind == "long_multiplication" and third.kind == "long_multiplication"
    expect send("tablet", "ANSWER ann 3 {dropped.answer}") == "ERR stale"
    expect answer("ann", third, is_right: true) == no_points
    expect send("teacher", "ASSIGNMENTS ann") == "OK 1\nann long_multiplication 3 2 1"
    ordinary = next_item("ann", 5)
    expect first_points.has(ordinary.kind)

    // A request that's refused assigns nothing.
    expect send("teacher", "ASSIGN cy,bob long_multiplication 5") == "ERR exists"
    expect send("teacher", "ASSIGN cy,bob,zed long_multiplication 5") == "ERR missing"
    for rest in [
      "cy,cy add_to_10 5", "cy, add_to_10 5", "zed fractions 5", "cy add_to_10 0",
      "cy add_to_10 101",
    ] {
      expect send("teacher", "ASSIGN {rest}") == "ERR bad"
    }

    expect send("teacher", "UNASSIGN cy add_to_10") == "ERR missing"
    for request in ["ASSIGN cy add_to_10 5", "UNASSIGN bob long_multiplication", "ASSIGNMENTS"] {
      expect send("tablet", request) == "ERR denied"
    }

    expect send("teacher", "ASSIGNMENTS cy") == "OK 0"

    // An assignment with no free item gives way to the next, and then to ordinary items.
    expect send("teacher", "ASSIGN cy add_to_10 100") == "OK"
    expect send("teacher", "ASSIGN cy short_division 1") == "OK"
    sums = List.filled_by(45, index => next_item("cy", index + 1))
    expect sums.all(item => item.kind == "add_to_10")
    expect Set.of(sums.map(item => item.question)).size == 45
    division = next_item("cy", 46)
    expect division.kind == "short_division"
    expect answer("cy", division, is_right: false) == no_points
    expect first_points.has(next_item("cy", 47).kind)
    cys_lines = "OK 2\ncy add_to_10 100 0 0\ncy short_division 1 0 1"
    expect send("teacher", "ASSIGNMENTS cy") == cys_lines

    // An item whose assignment was removed doesn't count toward a new one.
    withdrawn = next_item("bob", 1)
    expect withdrawn.kind == "long_multiplication"
    expect send("teacher", "UNASSIGN bob long_multiplication") == "OK"
    expect send("teacher", "ASSIGN bob long_multiplication 2") == "OK"
    expect answer("bob", withdrawn, is_right: true) == no_points
    expect send("teacher", "ASSIGNMENTS bob") == "OK 1\nbob long_multiplication 2 0 0"
    expect send("teacher", "RATINGS bob") == "OK 2\noverall 2000 0 0\nlong_multiplication 2096 1 0"

    // Nor does an ordinary item that was open when its type was assigned.
    expect send("teacher", "ASSIGN ann {ordinary.kind} 2") == "OK"
    expect send("teacher", "ASSIGN ann long_multiplication 1") == "OK"
    points = first_points[ordinary.kind]
    expect send("tablet", "ANSWER ann 5 {ordinary.answer}")
      == "OK right {ordinary.answer} {points} {2000 + points}"
    anns_lines = "OK 2\nann {ordinary.kind} 2 0 0\nann long_multiplication 1 0 0"
    expect send("teacher", "ASSIGNMENTS ann") == anns_lines

    // An assigned item that's open still counts after a kill.
    open = next_item("bob", 2)
    restart(:kill)
    expect answer("bob", open, is_right: false) == no_points
    expect send("teacher", "ASSIGNMENTS bob") == "OK 1\nbob long_multiplication 2 0 1"
    expect send("teacher", "ASSIGNMENTS ann") == anns_lines
    expect send("teacher", "ASSIGNMENTS cy") == cys_lines

    // A reset removes assignments, but a new one can't bring an item back early.
    expect send("teacher", "RESET cy") == "OK"
    expect send("teacher", "ASSIGNMENTS cy") == "OK 0"
    expect send("teacher", "ASSIGN cy add_to_10 5") == "OK"
    expect next_item("cy", 48).kind is "add_to_20" | "subtract_to_20" | "add_2_digit"
  })
}

// Runs a scene in which ann has won points from a type, and all three have assignments. bob has got
// one of his wrong, and the scene is given cy's open item.
fn with_three_pupils(scene: fn(SeenItem)) {
  with_ann(() => {
    enroll_all(["bob", "cy"])
    expect answer("ann", next_item("ann", 1), is_right: true).change > 0
    for rest in ["ann tables_to_5 2", "ann,bob long_multiplication 2", "cy add_to_10 5"] {
      expect send("teacher", "ASSIGN {rest}") == "OK"
    }

    expect answer("bob", next_item("bob", 1), is_right: false) == no_points
    scene(next_item("cy", 1))
  })
}

test "a removal that's refused removes nobody" {
  with_three_pupils(_ => {
    pupils = send("teacher", "PUPILS")
    expect send("tablet", "REMOVE cy") == "ERR denied"
    expect send("teacher", "REMOVE zed") == "ERR missing"
    for request in ["REMOVE", "REMOVE Cy", "REMOVE bob,cy", "REMOVE bob cy"] {
      expect send("teacher", request) == "ERR bad"
    }

    expect send("teacher", "PUPILS") == pupils
    expect test_pupil.ratings(pupils).keys() == ["ann", "bob", "cy"]
  })
}

test "a removed pupil is like one who was never enrolled" {
  with_three_pupils(cys_item => {
    expect send("teacher", "REMOVE cy") == "OK"
    expect send("tablet", "ANSWER cy 1 {cys_item.answer}") == "ERR missing"
    for request in [
      "NEXT cy",
      "RATINGS cy",
      "WEAKEST cy",
      "RESET cy",
      "ASSIGNMENTS cy",
      "UNASSIGN cy add_to_10",
      "ASSIGN bob,cy add_to_20 5",
      "REMOVE cy",
    ] {
      expect send("teacher", request) == "ERR missing"
    }

    expect send("teacher", "ASSIGNMENTS") == """
      OK 3
      ann tables_to_5 2 0 0
      ann long_multiplication 2 0 0
      bob long_multiplication 2 0 1
      """
  })
}

test "a removal gives no points back to the types" {
  with_three_pupils(_ => {
    types = send("teacher", "TYPES")
    expect send("teacher", "REMOVE ann") == "OK"
    expect send("teacher", "TYPES") == types
  })
}

test "removals survive a kill, and the pupil who stays carries on" {
  with_three_pupils(_ => {
    for name in ["cy", "ann"] { expect send("teacher", "REMOVE {name}") == "OK" }
    expect send("teacher", "PUPILS") == "OK 1\nbob 2000"

    restart(:kill)
    expect send("teacher", "PUPILS") == "OK 1\nbob 2000"
    expect send("tablet", "NEXT ann") == "ERR missing"
    expect next_item("bob", 2).kind == "long_multiplication"
  })
}

test "a pupil who comes back starts afresh" {
  with_ann(() => {
    for request in ["ASSIGN ann tables_to_5 5", "REMOVE ann", "ENROLL ann"] {
      expect send("teacher", request) == "OK"
    }

    expect send("teacher", "RATINGS ann") == "OK 1\noverall 2000 0 0"
    expect send("teacher", "ASSIGNMENTS ann") == "OK 0"
  })
}

test "in a full school, a place is free at once, and isn't held for the pupil who had it" {
  set_time_limit(120s)
  with_full_school(() => {
    expect send("teacher", "ENROLL dee") == "ERR full"
    expect send("teacher", "REMOVE eve") == "OK"
    expect send("teacher", "ENROLL dee") == "OK"
    expect send("teacher", "ENROLL eve") == "ERR full"
  })
}

test "whatever fails, a change to assignments is all or nothing, and a confirmed one is kept" {
  with_assigned_item(item => {
    before = send("teacher", "ASSIGNMENTS")
    (request, changed) = each(
      (
        "ASSIGN ann,bo add_to_10 5",
        "OK 4\nann tables_to_12 1 0 0\nann add_to_10 5 0 0\nbo tables_to_12 1 0 0\nbo add_to_10 5 0 0",
      ),
      ("UNASSIGN ann tables_to_12", "OK 1\nbo tables_to_12 1 0 0"),
      ("ANSWER ann 1 {item.answer}", "OK 2\nann tables_to_12 1 1 0\nbo tables_to_12 1 0 0"),
    )
    reply = simulate(() => send("teacher", request))

    reconnect()
    after = send("teacher", "ASSIGNMENTS")
    expect after == changed or (after == before and not reply.starts_with("OK"))
  })
}

test "after a restart, an open item counts toward its assignment unless that was removed" {
  with_assigned_item(item => {
    is_replaced = each(true, false)
    if is_replaced {
      expect send("teacher", "UNASSIGN ann tables_to_12") == "OK"
      expect send("teacher", "ASSIGN ann tables_to_12 1") == "OK"
    }

    restart(each(:shutdown, :power_failure))
    expect answer("ann", item, is_right: true) == no_points
    expect send("teacher", "ASSIGNMENTS ann")
      == "OK 1\nann tables_to_12 1 {if is_replaced { 0 } else { 1 }} 0"
  })
}

test "when two teachers assign one type to groups that overlap, only one group gets it" {
  with_ann(() => {
    for name in ["bo", "cy"] { expect send("teacher", "ENROLL {name}") == "OK" }
    sign_in_teacher("other")
    requests = [("teacher", "ASSIGN ann,bo add_to_10 1"), ("other", "ASSIGN cy,bo add_to_10 2")]
    replies =
      simulate(only: [], () => tasks.map(requests, ((name, request)) => send(name, request)))

    expect replies.sorted() == ["ERR exists", "OK"]
    expect send("teacher", "ASSIGNMENTS")
      == if replies[0] == "OK" {
        "OK 2\nann add_to_10 1 0 0\nbo add_to_10 1 0 0"
      } else {
        "OK 2\nbo add_to_10 2 0 0\ncy add_to_10 2 0 0"
      }
  })
}

test "an answer that races the replacing of its assignment never counts toward the new one" {
  with_assigned_item(item => {
    total = total_of_ratings()
    _ = simulate(
      only: [],
      () => tasks.all(
        () => { expect answer("ann", item, is_right: true) == no_points },
        () => {
          expect send("teacher", "UNASSIGN ann tables_to_12") == "OK"
          expect send("teacher", "ASSIGN ann tables_to_12 5") == "OK"
        },
      ),
    )

    expect send("teacher", "ASSIGNMENTS ann") == "OK 1\nann tables_to_12 5 0 0"
    expect total_of_ratings() == total
  })
}

test "whatever fails, a removal is all or nothing, and a confirmed one is kept" {
  with_assigned_item(item => {
    expect answer("ann", item, is_right: false) == no_points
    _ = do_item("ann", known: [])
    requests = ["PUPILS", "ASSIGNMENTS", "RATINGS ann", "WEAKEST ann", "TYPES"]
    before = requests.map(request => send("teacher", request))
    reply = simulate(() => send("teacher", "REMOVE ann"))

    reconnect()
    after = requests.map(request => send("teacher", request))
    removed: List<Text> = [
      "OK 1\nbo 2000",
      "OK 1\nbo tables_to_12 1 0 0",
      "ERR missing",
      "ERR missing",
      before[4],
    ]
    expect after == removed or (after == before and reply != "OK")

    expect send("teacher", "ENROLL ann") == if after == removed { "OK" } else { "ERR exists" }
    _ = next_item("ann", 3)
  })
}

test "when two teachers remove a pupil while a third assigns to them, each is all or nothing" {
  with_ann(() => {
    expect send("teacher", "ENROLL bo") == "OK"
    for name in ["second", "third"] { sign_in_teacher(name) }
    requests = [
      ("teacher", "REMOVE ann"),
      ("second", "REMOVE ann"),
      ("third", "ASSIGN bo,ann add_to_10 1"),
    ]
    replies =
      simulate(only: [], () => tasks.map(requests, ((name, request)) => send(name, request)))

    expect replies[..2].sorted() == ["ERR missing", "OK"]
    expect replies[2] is "OK" | "ERR missing"
    expect send("teacher", "ASSIGNMENTS")
      == if replies[2] == "OK" { "OK 1\nbo add_to_10 1 0 0" } else { "OK 0" }
  })
}

test "an answer that races its pupil's removal and return is never taken for a new item's" {
  with_ann(() => {
    total = total_of_ratings()
    item = next_item("ann", 1)
    (reply, _) = simulate(
      only: [],
      () => tasks.all(
        () => send("tablet", "ANSWER ann 1 {item.answer}"),
        () => {
          for verb in ["REMOVE", "ENROLL"] { expect send("teacher", "{verb} ann") == "OK" }
          expect send("teacher", "NEXT ann").starts_with("OK 2 ")
        },
      ),
    )

    expect send("teacher", "RATINGS ann") == "OK 1\noverall 2000 0 0"
    change = if reply is "ERR missing" | "ERR stale" { 0 } else { first_points[item.kind] }
    expect total_of_ratings() == total - change
  })
}
