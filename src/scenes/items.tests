// Serving items. windows.tests covers when one may come back.
import tasks
import server/scenarios { set_disk_fault, wait }
import ../test_pupil
import ./scene { ask_for_item, reconnect, send, sign_in_tablet, with_ann }

with scenarios

test "items are numbered, and are only served to a pupil who is enrolled" {
  with_ann(() => {
    for number in 1..=3 {
      expect send("tablet", "NEXT ann").starts_with("OK {number} ")
    }

    expect send("tablet", "NEXT bo") == "ERR missing"
    expect send("tablet", "NEXT") == "ERR bad"
  })
}

test "the type is picked at random among those that suit, and the item at random within it" {
  with_ann(() => {
    var counts = Map<Text, Int>(), first_items = Set<Text>()
    for _ in 0..90 { counts.increment(ask_for_item("ann").kind) }

    expect counts.size == 3 and counts.all((_, count) => 15 <= count <= 45)

    for index in 0..10 {
      expect send("teacher", "ENROLL pupil-{index}") == "OK"
      first_items.add(send("tablet", "NEXT pupil-{index}"))
    }

    expect first_items.size >= 8
  })
}

test "two tablets that ask for one pupil at once get different items" {
  with_ann(() => {
    sign_in_tablet("other")
    replies =
      simulate(only: [], () => tasks.map(["tablet", "other"], name => send(name, "NEXT ann")))
    words = replies.sorted().map(reply => reply.words().map(word => "{word}"))
    expect words[0][1] == "1" and words[1][1] == "2" and words[0][2..] != words[1][2..]
  })
}

test "whatever fails, an item that reached the tablet can be answered" {
  with_ann(() => {
    reply = simulate(() => send("tablet", "NEXT ann"))

    reconnect()
    if reply.starts_with("OK") {
      expect send("tablet", "ANSWER ann 1 {test_pupil.read_item(reply).answer}")
        .starts_with("OK right")
    }
  })
}

test "while the disk is full no item is served, and teachers still get reports" {
  with_ann(() => {
    set_disk_fault(:full)
    expect send("tablet", "NEXT ann") == "ERR down"
    expect send("teacher", "PUPILS") == "OK 1\nann 2000"

    set_disk_fault(:ok)
    wait(10s)
    reconnect()
    expect send("tablet", "NEXT ann").starts_with("OK 1 ")
  })
}
