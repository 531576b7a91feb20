// Removing pupils, and enrolling them again. windows.tests covers the windows that they keep.
import tasks
import server/scenarios
import ../test_pupil { SeenItem }
import ./scene {
  answer, do_item, enroll_all, first_points, next_item, no_points, reconnect, restart, send,
  sign_in_teacher, total_of_ratings, with_ann, with_assigned_item, with_full_school,
}

with scenarios

// Runs a scene in which ann has won points from a type, and all three have assignments. bob has got
// one of his wrong, and the scene is given cy's open item.
fn with_three_pupils(scene: fn(SeenItem)) {
  with_ann(() => {
    enroll_all(["bob", "cy"])
    expect answer("ann", next_item("ann", 1), is_right: true).change > 0
    for rest in ["ann tables_to_5 2", "ann,bob long_multiplication 2", "cy add_to_10 5"] {
      expect send("teacher", "ASSIGN {rest}") == "OK"
    }

    expect answer("bob", next_item("bob", 1), is_right: false) == no_points
    scene(next_item("cy", 1))
  })
}

test "a removal that's refused removes nobody" {
  with_three_pupils(_ => {
    pupils = send("teacher", "PUPILS")
    expect send("tablet", "REMOVE cy") == "ERR denied"
    expect send("teacher", "REMOVE zed") == "ERR missing"
    for request in ["REMOVE", "REMOVE Cy", "REMOVE bob,cy", "REMOVE bob cy"] {
      expect send("teacher", request) == "ERR bad"
    }

    expect send("teacher", "PUPILS") == pupils
    expect test_pupil.ratings(pupils).keys() == ["ann", "bob", "cy"]
  })
}

test "a removed pupil is like one who was never enrolled" {
  with_three_pupils(cys_item => {
    expect send("teacher", "REMOVE cy") == "OK"
    expect send("tablet", "ANSWER cy 1 {cys_item.answer}") == "ERR missing"
    for request in [
      "NEXT cy",
      "RATINGS cy",
      "WEAKEST cy",
      "RESET cy",
      "ASSIGNMENTS cy",
      "UNASSIGN cy add_to_10",
      "ASSIGN bob,cy add_to_20 5",
      "REMOVE cy",
    ] {
      expect send("teacher", request) == "ERR missing"
    }

    expect send("teacher", "ASSIGNMENTS") == """
      OK 3
      ann tables_to_5 2 0 0
      ann long_multiplication 2 0 0
      bob long_multiplication 2 0 1
      """
  })
}

test "a removal gives no points back to the types" {
  with_three_pupils(_ => {
    types = send("teacher", "TYPES")
    expect send("teacher", "REMOVE ann") == "OK"
    expect send("teacher", "TYPES") == types
  })
}

test "removals survive a kill, and the pupil who stays carries on" {
  with_three_pupils(_ => {
    for name in ["cy", "ann"] { expect send("teacher", "REMOVE {name}") == "OK" }
    expect send("teacher", "PUPILS") == "OK 1\nbob 2000"

    restart(:kill)
    expect send("teacher", "PUPILS") == "OK 1\nbob 2000"
    expect send("tablet", "NEXT ann") == "ERR missing"
    expect next_item("bob", 2).kind == "long_multiplication"
  })
}

test "a pupil who comes back starts afresh" {
  with_ann(() => {
    for request in ["ASSIGN ann tables_to_5 5", "REMOVE ann", "ENROLL ann"] {
      expect send("teacher", request) == "OK"
    }

    expect send("teacher", "RATINGS ann") == "OK 1\noverall 2000 0 0"
    expect send("teacher", "ASSIGNMENTS ann") == "OK 0"
  })
}

test "in a full school, a place is free at once, and isn't held for the pupil who had it" {
  set_time_limit(120s)
  with_full_school(() => {
    expect send("teacher", "ENROLL dee") == "ERR full"
    expect send("teacher", "REMOVE eve") == "OK"
    expect send("teacher", "ENROLL dee") == "OK"
    expect send("teacher", "ENROLL eve") == "ERR full"
  })
}

test "whatever fails, a removal is all or nothing, and a confirmed one is kept" {
  with_assigned_item(item => {
    expect answer("ann", item, is_right: false) == no_points
    _ = do_item("ann", known: [])
    requests = ["PUPILS", "ASSIGNMENTS", "RATINGS ann", "WEAKEST ann", "TYPES"]
    before = requests.map(request => send("teacher", request))
    reply = simulate(() => send("teacher", "REMOVE ann"))

    reconnect()
    after = requests.map(request => send("teacher", request))
    removed: List<Text> = [
      "OK 1\nbo 2000",
      "OK 1\nbo tables_to_12 1 0 0",
      "ERR missing",
      "ERR missing",
      before[4],
    ]
    expect after == removed or (after == before and reply != "OK")

    expect send("teacher", "ENROLL ann") == if after == removed { "OK" } else { "ERR exists" }
    _ = next_item("ann", 3)
  })
}

test "when two teachers remove a pupil while a third assigns to them, each is all or nothing" {
  with_ann(() => {
    expect send("teacher", "ENROLL bo") == "OK"
    for name in ["second", "third"] { sign_in_teacher(name) }
    requests = [
      ("teacher", "REMOVE ann"),
      ("second", "REMOVE ann"),
      ("third", "ASSIGN bo,ann add_to_10 1"),
    ]
    replies =
      simulate(only: [], () => tasks.map(requests, ((name, request)) => send(name, request)))

    expect replies[..2].sorted() == ["ERR missing", "OK"]
    expect replies[2] is "OK" | "ERR missing"
    expect send("teacher", "ASSIGNMENTS")
      == if replies[2] == "OK" { "OK 1\nbo add_to_10 1 0 0" } else { "OK 0" }
  })
}

test "an answer that races its pupil's removal and return is never taken for a new item's" {
  with_ann(() => {
    total = total_of_ratings()
    item = next_item("ann", 1)
    (reply, _) = simulate(
      only: [],
      () => tasks.all(
        () => send("tablet", "ANSWER ann 1 {item.answer}"),
        () => {
          for verb in ["REMOVE", "ENROLL"] { expect send("teacher", "{verb} ann") == "OK" }
          expect send("teacher", "NEXT ann").starts_with("OK 2 ")
        },
      ),
    )

    expect send("teacher", "RATINGS ann") == "OK 1\noverall 2000 0 0"
    change = if reply is "ERR missing" | "ERR stale" { 0 } else { first_points[item.kind] }
    expect total_of_ratings() == total - change
  })
}
