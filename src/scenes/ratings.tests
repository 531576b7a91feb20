// Marking answers, the points that they trade, and the reports that show ratings.
import tasks
import server/scenarios
import ../test_pupil
import ./scene {
  ask_for_item, first_points, reconnect, send, sign_in_tablet, total_of_ratings, with_ann,
}

with scenarios

test "an answer is marked once, and only if it's for the pupil's last item" {
  with_ann(() => {
    expect send("tablet", "ANSWER ann 0 5") == "ERR stale"
    dropped = ask_for_item("ann")
    item = ask_for_item("ann")
    expect send("tablet", "ANSWER ann 1 {dropped.answer}") == "ERR stale"
    expect send("tablet", "ANSWER bo 2 {item.answer}") == "ERR missing"
    for given in ["five", "1.5", "9".repeat(20), ""] {
      expect send("tablet", "ANSWER ann 2 {given}") == "ERR bad"
    }

    expect send("tablet", "ANSWER ann 2 -1").starts_with("OK wrong {item.answer} -")
    expect send("tablet", "ANSWER ann 2 {item.answer}") == "ERR stale"
  })
}

test "the pupil gains what the item's type loses" {
  with_ann(() => {
    total = total_of_ratings()
    item = ask_for_item("ann")
    change = first_points[item.kind]
    kind_rating = test_pupil.ratings(send("teacher", "TYPES"))[item.kind]

    expect send("tablet", "ANSWER ann 1 {item.answer}")
      == "OK right {item.answer} {change} {2000 + change}"
    expect send("teacher", "PUPILS") == "OK 1\nann {2000 + change}"
    expect test_pupil.ratings(send("teacher", "TYPES"))[item.kind] == kind_rating - change
    expect total_of_ratings() == total
  })
}

test "when two tablets answer one item at once, only one answer counts" {
  with_ann(() => {
    sign_in_tablet("other")
    request = "ANSWER ann 1 {ask_for_item("ann").answer}"
    replies =
      simulate(only: [], () => tasks.map(["tablet", "other"], name => send(name, request))).sorted()
    expect replies[0] == "ERR stale" and replies[1].starts_with("OK right")
  })
}

// This runs many times, with a crash, a power failure or a bad disk at each write in turn.
test "whatever fails, an answer moves both ratings or neither, and a confirmed one is kept" {
  with_ann(() => {
    total = total_of_ratings()
    request = "ANSWER ann 1 {ask_for_item("ann").answer}"
    reply = simulate(() => send("tablet", request))

    reconnect()
    expect total_of_ratings() == total
    was_saved = send("teacher", "PUPILS") != "OK 1\nann 2000"
    expect was_saved or not reply.starts_with("OK")
    expect send("tablet", request).starts_with(if was_saved { "ERR stale" } else { "OK right" })
  })
}

test "a teacher sees each type's first rating, and its window in seconds" {
  with_ann(() => {
    expect send("teacher", "TYPES") == """
      OK 16
      add_to_10 1500 300
      subtract_to_10 1600 300
      add_to_20 1700 600
      subtract_to_20 1800 600
      add_2_digit 1900 86400
      subtract_2_digit 2000 86400
      tables_to_5 2100 300
      add_carrying 2200 86400
      subtract_borrowing 2300 86400
      tables_to_12 2400 600
      division_facts 2500 600
      add_3_digit 2600 86400
      subtract_3_digit 2700 86400
      short_multiplication 2800 86400
      short_division 2900 86400
      long_multiplication 3000 86400
      """
  })
}

test "a teacher sees a pupil's ratings and weakest types" {
  with_ann(() => {
    expect send("teacher", "RATINGS ann") == "OK 1\noverall 2000 0 0"
    expect send("teacher", "WEAKEST ann") == "OK 0"

    item = ask_for_item("ann")
    marked = send("tablet", "ANSWER ann 1 {item.answer + 1}")
    rating = marked.words().list()[4]
    expect send("teacher", "RATINGS ann") == "OK 2\noverall {rating} 0 1\n{item.kind} {rating} 0 1"
    expect send("teacher", "WEAKEST ann") == "OK 1\n{item.kind} {rating} 0 1"
    for request in ["RATINGS bo", "WEAKEST bo"] { expect send("teacher", request) == "ERR missing" }
  })
}
