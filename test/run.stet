// Runs the built server with as many pupils and assignments as it holds, and 300 tablets at work at
// once. It then kills the server, and checks that it comes back as it was, and again after removing
// every pupil. Tests of behavior and failures go in src/.
import conns { Conns }
import file_details
import io
import net
import ./driver { Server, ask, check_that, number, pupil_name, tablet_token }

const pupil_count = 10_000
const tablet_count = 300
const items_each = 20

fn all_ratings(port: net.Port) -> List<Text> { ask(port, "PUPILS\nTYPES\n", pupil_count + 18) }

fn total(listings: [Text]) -> Int {
  listings.filter(line => not line.starts_with("OK ")).sum(line => number(line.words().list()[1]))
}

type Tablet { name: Text, unread: Text = "", seen: Set<Text> = Set() }

// Returns the request that follows a reply, or none when the pupil has finished.
fn Tablet.hear(edit self, reply: Str) -> Text? {
  match reply.words().list() {
    ["OK", "right" | "wrong", _, _, _] if @seen.size == items_each => none
    ["OK"] | ["OK", "right" | "wrong", _, _, _] => "NEXT {@name}\n"
    ["OK", item, _, left, sign, right] => {
      check_that(@seen.add("{left} {sign} {right}"), "no item is repeated")

      // These pupils can only add.
      "ANSWER {@name} {item} {number(left) + number(right)}\n"
    }
    else => panic("unexpected reply: {reply}")
  }
}

fn run_lesson(port: net.Port) {
  var sockets = Conns<Int>.new(conns.Limits {
    max_unsent_bytes: 4096,
    max_connections: tablet_count,
    idle_timeout: 60s,
    write_timeout: 60s,
  })

  var tablets = List.filled_by(tablet_count, index => Tablet { name: pupil_name(index) })
  for index in 0..tablet_count {
    check_that(sockets.add(index, net.connect("127.0.0.1", port)), "a tablet connects")
    _ = sockets.send(index, "TABLET {tablet_token}\n")
  }

  while not sockets.is_empty() {
    sockets.wait()
    while sockets.next() is some(event) {
      if event is :read_closed(index) { sockets.close(index) }
      :data(index, chunk) = event else continue
      edit tablet = tablets[index]
      tablet.unread.add(chunk.utf8_lossy())
      if not tablet.unread.ends_with("\n") { continue }
      match tablet.hear(replace(edit tablet.unread, "")) {
        some(request) => _ = sockets.send(index, request)
        none => sockets.close(index)
      }
    }
  }

  check_that(tablets.all(tablet => tablet.seen.size == items_each), "every pupil finishes")
}

// The pupils with tablets have got all of a lesson's items right, in their oldest assignment.
fn check_assignments(port: net.Port, kinds: [Text]) {
  var expected: List<Text> = ["OK {pupil_count * kinds.size}"]
  for index in 0..pupil_count {
    for age, kind in kinds {
      right = if index < tablet_count and age == 0 { items_each } else { 0 }
      expected.push("{pupil_name(index)} {kind} 100 {right} 0")
    }
  }

  check_that(ask(port, "ASSIGNMENTS\n", expected.size) == expected, "every assignment is listed")
}

fn is_private(path: Path) -> Bool {
  details = file_details.metadata(path, false) else panic("a saved file is missing")
  (details.mode & 0o077) == 0
}

fn check_server(take server: Server) {
  port = server.setup.port
  driver.ask_for_each(port, pupil_count, "ENROLL")
  check_that(ask(port, "ENROLL one-more\n", 1) == ["ERR full"], "the school is full")

  before = all_ratings(port)
  run_lesson(port)
  after = all_ratings(port)
  check_that(after != before and total(after) == total(before), "points are only traded")

  kinds = driver.kinds(port)
  driver.assign_to_each(port, pupil_count, kinds)
  run_lesson(port)
  check_that(all_ratings(port) == after, "assigned practice trades no points")
  check_assignments(port, kinds)

  server.restart(:kill)
  check_that(all_ratings(port) == after, "ratings survive a kill")
  check_assignments(port, kinds)

  types = ask(port, "TYPES\n", 17)
  driver.ask_for_each(port, pupil_count, "REMOVE")
  server.restart(:kill)
  check_that(ask(port, "PUPILS\nASSIGNMENTS\n", 2) == ["OK 0", "OK 0"], "removals survive a kill")
  check_that(ask(port, "TYPES\n", 17) == types, "the types keep their ratings")

  driver.ask_for_each(port, pupil_count, "ENROLL")
  check_that(
    ask(port, "NEXT {pupil_name(0)}\n", 1)[0].starts_with("OK {2 * items_each + 1} "),
    "item numbers carry on",
  )
  server.shut_down()

  folder = server.setup.data_folder()
  saved = io.list_names(folder)
  check_that(
    saved.size > 0 and is_private(folder) and saved.all(name => is_private("{folder}/{name}")),
    "the machine's other users can't read what's saved",
  )
}

fn main() { driver.with_server(memory: none, check_server) }
