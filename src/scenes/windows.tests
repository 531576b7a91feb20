// No item comes back before its window ends, whatever happens to the pupil, the server or the date.
import server/scenarios { checkpoint, move_clock, send_sigterm, start, wait }
import ./scene {
  Stop, ask_for_item, ask_for_items, next_item, restart, send, start_again, with_ann,
}

with scenarios

// A new pupil suits add_to_20 and subtract_to_20, which have 180 items and a window of ten minutes,
// and add_2_digit. Asks for 400 items, which is enough to use up the first two, and returns those.
fn small_items(name: Str) -> List<Text> {
  ask_for_items(name, 400).filter(item => item.kind.ends_with("_to_20")).map(item => item.question)
}

// Checks that none of ann's small items is back after nine minutes, and that all are after one
// more. The server runs through each of those times, unless it's given a way to be stopped for it.
fn expect_back_in_ten_minutes(served: [Text], first_nine: Stop? = none, tenth: Stop? = none) {
  pass_time(9m, first_nine)
  for _ in 0..20 { expect ask_for_item("ann").kind == "add_2_digit" }

  pass_time(1m, tenth)
  expect Set.of(small_items("ann")) == Set.of(served)
}

fn pass_time(time: Duration, stopped_by: Stop?) {
  if stopped_by is some(stop) { restart(stop, off: time) } else { wait(time, jumps: 2) }
}

type Upset =
  | reset
  | removal
  | shutdown
  | kill
  | power_failure
  | date_forward
  | start_on_earlier_date

test "no upset brings an item back before its window ends, or keeps it away after" {
  with_ann(() => {
    served = small_items("ann")
    expect served.size == 180 and Set.of(served).size == 180

    match each(Upset.all) {
      :reset => expect send("teacher", "RESET ann") == "OK"
      :removal => for verb in ["REMOVE", "ENROLL"] { expect send("teacher", "{verb} ann") == "OK" }
      :shutdown => restart(:shutdown)
      :kill => restart(:kill)
      :power_failure => restart(:power_failure)
      :date_forward => move_clock(48h)
      :start_on_earlier_date => {
        send_sigterm()
        move_clock(-48h)
        start_again()
      }
    }

    expect_back_in_ten_minutes(served)
  })
}

test "a removed pupil's windows outlast a restart, and their old item can't be answered" {
  with_ann(() => {
    served = small_items("ann")
    expect send("teacher", "REMOVE ann") == "OK"
    restart(each(:shutdown, :power_failure))
    expect send("teacher", "PUPILS") == "OK 0"

    expect send("teacher", "ENROLL ann") == "OK"
    expect send("tablet", "ANSWER ann 400 0") == "ERR stale"
    for number in 401..=420 { expect next_item("ann", number).kind == "add_2_digit" }
    expect send("tablet", "ANSWER ann 1 0") == "ERR stale"
    expect_back_in_ten_minutes(served)
  })
}

test "the time for which the server was stopped counts toward a window, and no more than that" {
  with_ann(() => {
    served = small_items("ann")
    stop = each(Stop.shutdown, :power_failure)
    expect_back_in_ten_minutes(served, first_nine: stop, tenth: :shutdown)
  })
}

// A machine that wakes from sleep looks the same, since its steady clock stood still meanwhile.
test "a date that moved forward while the server ran doesn't end windows at the next start" {
  with_ann(() => {
    move_clock(16h)
    served = small_items("ann")
    restart(each(:shutdown, :power_failure))
    expect_back_in_ten_minutes(served)
  })
}

test "a date that was set forward between the last item and a shutdown doesn't end windows" {
  with_ann(() => {
    served = small_items("ann")
    if each(true, false) { start([]) }  // Then this run serves no item.
    move_clock(16h)
    expect_back_in_ten_minutes(served, first_nine: :shutdown)
  })
}

// What can happen to the machine. The date never moves forward between the last that the server
// saved and its next start, since that looks just like a longer stop.
type Event =
  | lesson
  | lesson_then_power_failure(off_seconds: u8)
  | pause(seconds: u8)
  | date_moves(forward: Bool, hours: u8)
  | shutdown(off_seconds: u8, date_set_back_hours: u8?)

type Events = List<Event> where it.size <= 6

// Checks some of ann's items against the real time at which she last had each.
fn have_lesson(edit last_seen_ms: Map<Text, Int>) {
  items = ask_for_items("ann", 40)
  now_ms = checkpoint().at
  for item in items {
    window = if item.kind == "add_2_digit" { 24h } else { 10m }
    if last_seen_ms.put(item.question, now_ms) is some(earlier) {
      expect now_ms - earlier >= window.ms()
    }
  }
}

test "however dates and stops are mixed, no item comes back early in real time" (events: Events) {
  set_time_limit(120s)
  with_ann(() => {
    var last_seen_ms = Map<Text, Int>()
    have_lesson(edit last_seen_ms)
    for event in events {
      match event {
        :lesson => have_lesson(edit last_seen_ms)
        :lesson_then_power_failure(off_seconds) => {
          have_lesson(edit last_seen_ms)
          restart(:power_failure, off: 1s * off_seconds)
        }
        :pause(seconds) => wait(1s * seconds, jumps: 2)
        :date_moves(forward, hours) => move_clock((if forward { 1h } else { -1h }) * hours)
        :shutdown(off_seconds, date_set_back_hours) => {
          send_sigterm()
          if date_set_back_hours is some(hours) { move_clock(-1h * hours) }
          wait(1s * off_seconds, jumps: 2)
          start_again()
        }
      }
    }

    have_lesson(edit last_seen_ms)
  })
}
