// How a pupil's own answers move their step.
import tasks
import server/scenarios
import ../test_pupil { SeenItem }
import ./scene {
  answer, ask_for_items, do_item, every_type, next_item, reconnect, restart, send, sign_in_tablet,
  with_ann, with_full_school,
}

with scenarios

test "wrong answers take a pupil down to the first step, and right ones up to the last" {
  set_time_limit(120s)
  with_full_school(() => {
    known = every_type()
    kinds = List.filled_by(4, _ => do_item("eve", known: []))
      + List.filled_by(51, _ => do_item("eve", known))
    expect kinds[0] is "add_to_20" | "subtract_to_20" | "add_2_digit"
    expect kinds[3..5].all(kind => kind is "add_to_10" | "subtract_to_10")
    expect kinds[19..22].all(kind => kind is "add_2_digit" | "subtract_2_digit" | "tables_to_5")
    expect kinds[49..55].all(kind => kind is "short_division" | "long_multiplication")
  })
}

test "after a reset, neither assigned answers, a dropped item nor a kill breaks a run of three" {
  set_time_limit(120s)
  with_full_school(() => {
    known = every_type()
    for _ in 0..55 { _ = do_item("eve", known) }
    expect send("teacher", "RESET eve") == "OK"

    for _ in 0..2 { _ = do_item("eve", known) }
    expect send("teacher", "ASSIGN eve long_multiplication 2") == "OK"
    for _ in 0..2 { expect do_item("eve", known: []) == "long_multiplication" }
    _ = next_item("eve", 60)
    for _ in 0..3 { _ = do_item("eve", known) }
    restart(:kill)
    _ = do_item("eve", known)
    for number in 65..85 {
      expect next_item("eve", number).kind is "add_2_digit" | "subtract_2_digit" | "tables_to_5"
    }
  })
}

test "a class of beginners reaches the last step, once it gets everything right" {
  set_time_limit(120s)
  with_full_school(() => {
    known = every_type()
    class = List.filled_by(30, index => "pupil-{index}")
    for _ in 0..40 {
      for name in class { _ = do_item(name, known: ["add_to_10"]) }
    }

    for _ in 0..45 {
      for name in class { _ = do_item(name, known) }
    }

    for name in class {
      expect do_item(name, known) is "short_division" | "long_multiplication"
    }
  })
}

// Runs a scene in which eve has got 84 items right, been removed and enrolled again, and been sent
// 30 more that she didn't answer. The scene is given those.
fn with_eve_back(scene: fn([SeenItem])) {
  with_full_school(() => {
    known = every_type()
    for _ in 0..84 { _ = do_item("eve", known) }
    for verb in ["REMOVE", "ENROLL"] { expect send("teacher", "{verb} eve") == "OK" }
    scene(ask_for_items("eve", 30))
  })
}

test "a pupil who comes back is at the starting step, and dropped items don't move it" {
  set_time_limit(120s)
  with_eve_back(items => {
    expect items.map(item => item.number) == List.filled_by(30, index => 85 + index)
    expect items.all(item => item.kind is "add_to_20" | "subtract_to_20" | "add_2_digit")
    expect send("teacher", "RATINGS eve") == "OK 1\noverall 2000 0 0"
  })
}

test "a wrong answer to an item whose assignment was removed doesn't break a run of three" {
  set_time_limit(120s)
  with_eve_back(_ => {
    for number in [115, 116] { _ = answer("eve", next_item("eve", number), is_right: true) }
    expect send("teacher", "ASSIGN eve tables_to_12 1") == "OK"
    withdrawn = next_item("eve", 117)
    expect withdrawn.kind == "tables_to_12"
    expect send("teacher", "UNASSIGN eve tables_to_12") == "OK"
    expect send("tablet", "ANSWER eve 117 -1").starts_with("OK wrong {withdrawn.answer} 0 ")

    for number in 118..128 { _ = answer("eve", next_item("eve", number), is_right: true) }
    for item in ask_for_items("eve", 10) {
      expect item.kind is "tables_to_5" | "add_carrying" | "subtract_borrowing"
    }

    expect send("teacher", "RATINGS eve").lines()[1].ends_with(" 12 0")
    expect test_pupil.ratings(send("teacher", "WEAKEST eve")).keys() == ["tables_to_12"]
  })
}

// Runs a scene in which one more right answer, to this open item, moves ann up to add_2_digit.
fn with_ann_about_to_move(scene: fn(SeenItem)) {
  with_ann(() => {
    for _ in 0..2 { _ = do_item("ann", every_type()) }
    scene(next_item("ann", 3))
  })
}

// subtract_2_digit is next to that step, where it suits her rating, and is two from the first.
fn has_ann_moved_up() -> Bool {
  ask_for_items("ann", 40).any(item => item.kind == "subtract_2_digit")
}

test "whatever fails, an answer moves the step exactly when it counts" {
  with_ann_about_to_move(item => {
    reply = simulate(() => send("tablet", "ANSWER ann 3 {item.answer}"))

    reconnect()
    was_saved = send("teacher", "RATINGS ann").lines()[1].ends_with(" 3 0")
    expect was_saved or not reply.starts_with("OK")
    expect has_ann_moved_up() == was_saved
  })
}

test "an answer that races a reset and another pupil's answer leaves the first step" {
  with_ann_about_to_move(item => {
    expect send("teacher", "ENROLL bo") == "OK"
    sign_in_tablet("other")
    requests = [
      ("tablet", "ANSWER ann 3 {item.answer}"),
      ("other", "ANSWER bo 1 {next_item("bo", 1).answer}"),
      ("teacher", "RESET ann"),
    ]
    _ = simulate(only: [], () => tasks.map(requests, ((name, request)) => send(name, request)))

    expect not has_ann_moved_up()
  })
}
