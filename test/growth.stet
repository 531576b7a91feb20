// Grows schools of several shapes under small limits on the built server's memory. Whatever a
// school has grown to, it's saved at shutdown and opens under the same limit, as it does after a
// kill. And every report gets a reply.
import tasks
import ./driver { Stop, ask, check_that, pupil_name }
import ./large_school { LargeSchool, with_school }

// Many teachers ask for each report at once. Each gets all of it, or else just `ERR down`.
fn check_that_reports_get_replies(school: LargeSchool, memory: Str) {
  sizes: List<(Text, Int)> = [
    ("ASSIGNMENTS", 16 * school.pupil_count),
    ("PUPILS", school.pupil_count),
    ("TYPES", 16),
    ("ASSIGNMENTS {pupil_name(0)}", 16),
    ("RATINGS {pupil_name(0)}", 1),
    ("WEAKEST {pupil_name(0)}", 0),
  ]
  for (request, size) in sizes {
    _ = tasks.map_index(30, _ => {
      reply = ask(school.port, "{request}\n", size + 1)
      check_that(
        reply == ["ERR down"] or (reply[0] == "OK {size}" and reply.size == size + 1),
        "{request} gets a reply at {memory}",
      )
    })
  }
}

// The pupils take turns at this many items each, until the memory is full.
fn check_full_memory(memory: Str, pupil_count: Int, items: Int) {
  with_school(memory, pupil_count, (edit school) => {
    while school.serve_to_each(items) {}
    check_that_reports_get_replies(school, memory)
    for stop in [Stop.kill, :shutdown, :shutdown] { school.reopen(stop) }
  })
}

type Upset = kill | shutdown | reset | removal

fn undergo(edit school: LargeSchool, upset: Upset) {
  match upset {
    :kill => school.reopen(:kill)
    :shutdown => school.reopen(:shutdown)
    :reset => driver.ask_for_each(school.port, school.pupil_count, "RESET")
    :removal => for verb in ["REMOVE", "ENROLL"] {
      driver.ask_for_each(school.port, school.pupil_count, verb)
    }
  }
}

// These pupils' windows take over half of the memory, so there's no room for them to take much more
// after an upset than before it.
fn check_that_upsets_take_no_room() {
  with_school("32M", pupil_count: 300, (edit school) => {
    check_that(school.serve_to_each(990), "the school fits")
    for upset in Upset.all {
      undergo(edit school, upset)
      check_that(school.serve_to_each(2), "it fits after a {upset.name}")
    }
  })
}

fn main() {
  check_full_memory("32M", pupil_count: 500, items: 50)
  check_full_memory("40M", pupil_count: 1000, items: 1000)
  check_full_memory("48M", pupil_count: 10_000, items: 30)
  check_that_upsets_take_no_room()
}
