// What the scripts about memory share: a school that's filled with items, stopped and opened again.
import error
import io
import net
import tasks
import ./driver { Server, Stop, ask, check_that, pupil_name }

// No item is answered here, so the reports stay as they were before any was served.
pub type LargeSchool {
  pub readonly port: net.Port,
  pub readonly pupil_count: Int,
  server: Server,
  first_reports: List<Text>,
}

// Runs a scene under a limit on memory, and then shuts the server down. Its pupils are assigned
// every type, hardest first, so that the items that they're served keep cooling down for a day.
pub fn with_school(
  memory: Str,
  pupil_count: Int,
  scene: fn(edit LargeSchool) fails error.Error | io.Error,
) {
  driver.with_server(memory, server => {
    port = server.setup.port
    driver.ask_for_each(port, pupil_count, "ENROLL")
    driver.assign_to_each(port, pupil_count, driver.kinds(port).reversed())
    var school = LargeSchool {
      port,
      pupil_count,
      server,
      first_reports: reports(port, pupil_count),
    }

    scene(edit school)
    school.server.shut_down()
  })
}

fn reports(port: net.Port, pupil_count: Int) -> List<Text> {
  requests = "PUPILS\nTYPES\nASSIGNMENTS {pupil_name(pupil_count - 1)}\n"
  lines = ask(port, requests, pupil_count + 35)
  check_that(lines[0] == "OK {pupil_count}" and lines.size == pupil_count + 35, "reports are given")
  lines
}

// Asks for this many items for each pupil. Returns false if any request got `ERR down`.
pub fn LargeSchool.serve_to_each(self, items: Int) -> Bool {
  were_served = tasks.map_index(100, first => {
    for index in first..@pupil_count by 100 {
      replies = ask(@port, "NEXT {pupil_name(index)}\n".repeat(items), items)
      if replies.last() == "ERR down" { return false }
      check_that(replies.all(reply => reply.starts_with("OK ")), "every item is served")
    }

    true
  })

  not were_served.has(false)
}

// Restarts the server under the same limit, and checks that the school is all there.
pub fn LargeSchool.reopen(edit self, stop: Stop) {
  @server.restart(stop)
  check_that(reports(@port, @pupil_count) == @first_reports, "the school opens as it was")
}

pub fn LargeSchool.check_that_every_assignment_is_listed(self) {
  count = 16 * @pupil_count
  listing = ask(@port, "ASSIGNMENTS\n", count + 1)
  check_that(listing[0] == "OK {count}" and listing.size == count + 1, "every assignment is listed")
}
