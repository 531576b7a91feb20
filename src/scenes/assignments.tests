// Setting, doing and removing assignments.
import tasks
import server/scenarios
import ../test_pupil
import ./scene {
  answer, first_points, next_item, no_points, reconnect, restart, send, sign_in_teacher,
  total_of_ratings, with_ann, with_assigned_item,
}

with scenarios

test "an assignment goes to all of its pupils or none, and is listed by name and then by age" {
  with_ann(() => {
    for name in ["ann-b", "al"] { expect send("teacher", "ENROLL {name}") == "OK" }
    expect send("teacher", "ASSIGN ann-b,ann tables_to_5 10") == "OK"
    expect send("teacher", "ASSIGN al,ann tables_to_5 5") == "ERR exists"
    expect send("teacher", "ASSIGN al,ann,zed tables_to_5 5") == "ERR missing"
    expect send("teacher", "ASSIGN ann,al add_to_10 100") == "OK"
    expect send("teacher", "ASSIGNMENTS") == """
      OK 4
      al add_to_10 100 0 0
      ann tables_to_5 10 0 0
      ann add_to_10 100 0 0
      ann-b tables_to_5 10 0 0
      """
    expect send("teacher", "ASSIGNMENTS al") == "OK 1\nal add_to_10 100 0 0"
    expect send("teacher", "ASSIGNMENTS zed") == "ERR missing"

    expect send("teacher", "RESET ann") == "OK"
    expect send("teacher", "ASSIGNMENTS") == "OK 2\nal add_to_10 100 0 0\nann-b tables_to_5 10 0 0"
  })
}

test "removing an assignment leaves the others in their order" {
  with_ann(() => {
    for kind in ["tables_to_5", "add_to_20", "add_to_10"] {
      expect send("teacher", "ASSIGN ann {kind} 5") == "OK"
    }

    expect send("teacher", "UNASSIGN ann tables_to_5") == "OK"
    expect send("teacher", "UNASSIGN ann tables_to_5") == "ERR missing"
    expect send("teacher", "UNASSIGN zed add_to_10") == "ERR missing"
    expect send("teacher", "UNASSIGN zed fractions") == "ERR bad"
    expect send("teacher", "ASSIGNMENTS") == "OK 2\nann add_to_20 5 0 0\nann add_to_10 5 0 0"
  })
}

test "three pupils are set practice, do it and are followed up, through a kill and a reset" {
  with_ann(() => {
    for name in ["bob", "cy"] { expect send("teacher", "ENROLL {name}") == "OK" }

    // Assigned answers move only the assignment, and the pupil's rating in that type.
    expect send("teacher", "ASSIGN ann,bob long_multiplication 3") == "OK"
    for number in [1, 2] {
      item = next_item("ann", number)
      expect item.kind == "long_multiplication"
      expect answer("ann", item, is_right: number == 1) == no_points
    }

    expect send("teacher", "ASSIGNMENTS")
      == "OK 2\nann long_multiplication 3 1 1\nbob long_multiplication 3 0 0"
    expect send("teacher", "RATINGS ann") == "OK 2\noverall 2000 0 0\nlong_multiplication 2096 1 1"
    expect test_pupil.ratings(send("teacher", "TYPES"))["long_multiplication"] == 3000

    // A dropped item doesn't count, and ordinary items follow a finished assignment.
    dropped = next_item("ann", 3)
    third = next_item("ann", 4)
    expect dropped.kind == "long_multiplication" and third.kind == "long_multiplication"
    expect send("tablet", "ANSWER ann 3 {dropped.answer}") == "ERR stale"
    expect answer("ann", third, is_right: true) == no_points
    expect send("teacher", "ASSIGNMENTS ann") == "OK 1\nann long_multiplication 3 2 1"
    ordinary = next_item("ann", 5)
    expect first_points.has(ordinary.kind)

    // A request that's refused assigns nothing.
    expect send("teacher", "ASSIGN cy,bob long_multiplication 5") == "ERR exists"
    expect send("teacher", "ASSIGN cy,bob,zed long_multiplication 5") == "ERR missing"
    for rest in [
      "cy,cy add_to_10 5", "cy, add_to_10 5", "zed fractions 5", "cy add_to_10 0",
      "cy add_to_10 101",
    ] {
      expect send("teacher", "ASSIGN {rest}") == "ERR bad"
    }

    expect send("teacher", "UNASSIGN cy add_to_10") == "ERR missing"
    for request in ["ASSIGN cy add_to_10 5", "UNASSIGN bob long_multiplication", "ASSIGNMENTS"] {
      expect send("tablet", request) == "ERR denied"
    }

    expect send("teacher", "ASSIGNMENTS cy") == "OK 0"

    // An assignment with no free item gives way to the next, and then to ordinary items.
    expect send("teacher", "ASSIGN cy add_to_10 100") == "OK"
    expect send("teacher", "ASSIGN cy short_division 1") == "OK"
    sums = List.filled_by(45, index => next_item("cy", index + 1))
    expect sums.all(item => item.kind == "add_to_10")
    expect Set.of(sums.map(item => item.question)).size == 45
    division = next_item("cy", 46)
    expect division.kind == "short_division"
    expect answer("cy", division, is_right: false) == no_points
    expect first_points.has(next_item("cy", 47).kind)
    cys_lines = "OK 2\ncy add_to_10 100 0 0\ncy short_division 1 0 1"
    expect send("teacher", "ASSIGNMENTS cy") == cys_lines

    // An item whose assignment was removed doesn't count toward a new one.
    withdrawn = next_item("bob", 1)
    expect withdrawn.kind == "long_multiplication"
    expect send("teacher", "UNASSIGN bob long_multiplication") == "OK"
    expect send("teacher", "ASSIGN bob long_multiplication 2") == "OK"
    expect answer("bob", withdrawn, is_right: true) == no_points
    expect send("teacher", "ASSIGNMENTS bob") == "OK 1\nbob long_multiplication 2 0 0"
    expect send("teacher", "RATINGS bob") == "OK 2\noverall 2000 0 0\nlong_multiplication 2096 1 0"

    // Nor does an ordinary item that was open when its type was assigned.
    expect send("teacher", "ASSIGN ann {ordinary.kind} 2") == "OK"
    expect send("teacher", "ASSIGN ann long_multiplication 1") == "OK"
    points = first_points[ordinary.kind]
    expect send("tablet", "ANSWER ann 5 {ordinary.answer}")
      == "OK right {ordinary.answer} {points} {2000 + points}"
    anns_lines = "OK 2\nann {ordinary.kind} 2 0 0\nann long_multiplication 1 0 0"
    expect send("teacher", "ASSIGNMENTS ann") == anns_lines

    // An assigned item that's open still counts after a kill.
    open = next_item("bob", 2)
    restart(:kill)
    expect answer("bob", open, is_right: false) == no_points
    expect send("teacher", "ASSIGNMENTS bob") == "OK 1\nbob long_multiplication 2 0 1"
    expect send("teacher", "ASSIGNMENTS ann") == anns_lines
    expect send("teacher", "ASSIGNMENTS cy") == cys_lines

    // A reset removes assignments, but a new one can't bring an item back early.
    expect send("teacher", "RESET cy") == "OK"
    expect send("teacher", "ASSIGNMENTS cy") == "OK 0"
    expect send("teacher", "ASSIGN cy add_to_10 5") == "OK"
    expect next_item("cy", 48).kind is "add_to_20" | "subtract_to_20" | "add_2_digit"
  })
}

test "after a restart, an open item counts toward its assignment unless that was removed" {
  with_assigned_item(item => {
    is_replaced = each(true, false)
    if is_replaced {
      expect send("teacher", "UNASSIGN ann tables_to_12") == "OK"
      expect send("teacher", "ASSIGN ann tables_to_12 1") == "OK"
    }

    restart(each(:shutdown, :power_failure))
    expect answer("ann", item, is_right: true) == no_points
    expect send("teacher", "ASSIGNMENTS ann")
      == "OK 1\nann tables_to_12 1 {if is_replaced { 0 } else { 1 }} 0"
  })
}

test "whatever fails, a change to assignments is all or nothing, and a confirmed one is kept" {
  with_assigned_item(item => {
    before = send("teacher", "ASSIGNMENTS")
    (request, changed) = each(
      (
        "ASSIGN ann,bo add_to_10 5",
        "OK 4\nann tables_to_12 1 0 0\nann add_to_10 5 0 0\nbo tables_to_12 1 0 0\nbo add_to_10 5 0 0",
      ),
      ("UNASSIGN ann tables_to_12", "OK 1\nbo tables_to_12 1 0 0"),
      ("ANSWER ann 1 {item.answer}", "OK 2\nann tables_to_12 1 1 0\nbo tables_to_12 1 0 0"),
    )
    reply = simulate(() => send("teacher", request))

    reconnect()
    after = send("teacher", "ASSIGNMENTS")
    expect after == changed or (after == before and not reply.starts_with("OK"))
  })
}

test "when two teachers assign one type to groups that overlap, only one group gets it" {
  with_ann(() => {
    for name in ["bo", "cy"] { expect send("teacher", "ENROLL {name}") == "OK" }
    sign_in_teacher("other")
    requests = [("teacher", "ASSIGN ann,bo add_to_10 1"), ("other", "ASSIGN cy,bo add_to_10 2")]
    replies =
      simulate(only: [], () => tasks.map(requests, ((name, request)) => send(name, request)))

    expect replies.sorted() == ["ERR exists", "OK"]
    expect send("teacher", "ASSIGNMENTS")
      == if replies[0] == "OK" {
        "OK 2\nann add_to_10 1 0 0\nbo add_to_10 1 0 0"
      } else {
        "OK 2\nbo add_to_10 2 0 0\ncy add_to_10 2 0 0"
      }
  })
}

test "an answer that races the replacing of its assignment never counts toward the new one" {
  with_assigned_item(item => {
    total = total_of_ratings()
    _ = simulate(
      only: [],
      () => tasks.all(
        () => { expect answer("ann", item, is_right: true) == no_points },
        () => {
          expect send("teacher", "UNASSIGN ann tables_to_12") == "OK"
          expect send("teacher", "ASSIGN ann tables_to_12 5") == "OK"
        },
      ),
    )

    expect send("teacher", "ASSIGNMENTS ann") == "OK 1\nann tables_to_12 5 0 0"
    expect total_of_ratings() == total
  })
}
