// Grows schools of several shapes under small limits on the built server's memory. Whatever a
// school has grown to, it's saved at shutdown and opens under the same limit, as it does after a
// kill. And every report gets a reply.
import exec
import tasks
import ./driver { Limited, ask, check_that, pupil_name }

type Upset = kill | shutdown | reset | removal

// Returns the server that's running afterward.
fn undergo(school: Limited, take server: exec.Child, pupil_count: Int, upset: Upset) -> exec.Child {
  match upset {
    :kill => _ = exec.stop(server, :kill, 10s)
    :shutdown => school.stop(server)
    :reset => driver.ask_for_each(school.port, pupil_count, "RESET")
    :removal => for verb in ["REMOVE", "ENROLL"] {
      driver.ask_for_each(school.port, pupil_count, verb)
    }
  }

  if upset is :kill | :shutdown { school.start() } else { server }
}

fn reports(school: Limited, pupil_count: Int) -> List<Text> {
  requests = "PUPILS\nTYPES\nASSIGNMENTS {pupil_name(pupil_count - 1)}\n"
  lines = ask(school.port, requests, pupil_count + 35)
  check_that(lines.size == pupil_count + 35, "reports are given")
  lines
}

// Many teachers ask for each report at once. Each gets all of it, or else just `ERR down`.
fn check_that_reports_get_replies(school: Limited, pupil_count: Int) {
  sizes: List<(Text, Int)> = [
    ("ASSIGNMENTS", 16 * pupil_count),
    ("PUPILS", pupil_count),
    ("TYPES", 16),
    ("ASSIGNMENTS {pupil_name(0)}", 16),
    ("RATINGS {pupil_name(0)}", 1),
    ("WEAKEST {pupil_name(0)}", 0),
  ]
  for (request, size) in sizes {
    _ = tasks.map_index(30, _ => {
      reply = ask(school.port, "{request}\n", size + 1)
      check_that(
        reply == ["ERR down"] or (reply[0] == "OK {size}" and reply.size == size + 1),
        "{request} gets a reply at {school.memory}",
      )
    })
  }
}

// The pupils take turns at this many items each, until the memory is full.
fn check_full_memory(memory: Str, pupil_count: Int, items: Int) {
  driver.with_limited_school(memory, school => {
    var server = school.start()
    driver.enroll_with_work(school.port, pupil_count)
    before = reports(school, pupil_count)
    while driver.serve_to_each(school.port, pupil_count, items) {}
    check_that_reports_get_replies(school, pupil_count)

    for upset in [Upset.kill, :shutdown, :shutdown] {
      server = undergo(school, server, pupil_count, upset)
      check_that(reports(school, pupil_count) == before, "the school opens as it was")
    }

    school.stop(server)
  })
}

// These pupils' windows take over half of the memory, so there's no room for them to take much more
// after an upset than before it.
fn check_that_upsets_take_no_room() {
  pupil_count = 300
  driver.with_limited_school("32M", school => {
    var server = school.start()
    driver.enroll_with_work(school.port, pupil_count)
    check_that(driver.serve_to_each(school.port, pupil_count, 990), "the school fits")
    for upset in Upset.all {
      server = undergo(school, server, pupil_count, upset)
      check_that(driver.serve_to_each(school.port, pupil_count, 2), "it fits after a {upset.name}")
    }

    school.stop(server)
  })
}

fn main() {
  check_full_memory("32M", pupil_count: 500, items: 50)
  check_full_memory("40M", pupil_count: 1000, items: 1000)
  check_full_memory("48M", pupil_count: 10_000, items: 30)
  check_that_upsets_take_no_room()
}
