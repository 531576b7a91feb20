// Runs the built server with as many pupils and assignments as it holds, and 300 tablets at work at
// once. It then kills the server, and checks that it comes back as it was, and again after removing
// every pupil. Tests of behavior and failures go in src/.
import conns { Conns }
import exec
import file_details
import io
import net
import settings
import tasks

const pupil_count = 10_000
const tablet_count = 300
const items_each = 20
const teacher_token = "teacher-0123456789abcdef"
const tablet_token = "tablet-0123456789abcdef"

fn check_that(holds: Bool, rule: Str) {
  if not holds { panic("failed: {rule}") }
}

fn number(word: Str) -> Int { word.to_int() else panic("not a number") }

// Names are as long as they can be, which makes the longest listing.
fn pupil_name(index: Int) -> Text { "pupil-{index.zero_pad(26)}" }

fn start_server(port: net.Port) -> exec.Child {
  program = Env.get("PROGRAM") else panic("PROGRAM isn't set")
  command = exec.any_program("env", [
    "TEACHER_TOKENS=jones:{teacher_token}",
    "TABLET_TOKENS=room:{tablet_token}",
    "{program}",
    "--listen",
    "127.0.0.1:{port}",
  ])
  :started(server) = exec.start(command, exec.Start { output: :pipe, error: :inherit })
    else panic("the server didn't start")
  if Exec.stream(server, :output)?.next() is none { panic("the server didn't start") }
  server
}

// Sends a teacher's requests on a new connection, and returns that many lines of replies.
fn ask(port: net.Port, requests: Str, line_count: Int) -> List<Text> {
  socket = net.connect("127.0.0.1", port)
  socket.add("TEACHER {teacher_token}\n{requests}".bytes)
  var received = List<u8>(), lines_left = line_count + 1
  while lines_left > 0 {
    chunk = socket.next() else panic("the server closed the connection")
    lines_left -= chunk.count(byte => byte == '\n')
    received.extend(chunk)
  }

  text = received.utf8_lossy()
  text.lines()[1..].map(line => "{line}")
}

fn ask_for_every_pupil(port: net.Port, verb: Str) {
  _ = tasks.map_index(100, batch => {
    requests = List.filled_by(100, index => "{verb} {pupil_name(100 * batch + index)}\n").join("")
    check_that(ask(port, requests, 100).all(reply => reply == "OK"), "every {verb} succeeds")
  })
}

fn all_ratings(port: net.Port) -> List<Text> { ask(port, "PUPILS\nTYPES\n", pupil_count + 18) }

fn total(listings: [Text]) -> Int {
  listings.filter(line => not line.starts_with("OK ")).sum(line => number(line.words().list()[1]))
}

type Tablet { name: Text, unread: Text = "", seen: Set<Text> = Set() }

// Returns the request that follows a reply, or none when the pupil has finished.
fn Tablet.hear(edit self, reply: Str) -> Text? {
  match reply.words().list() {
    ["OK", "right" | "wrong", _, _, _] if @seen.size == items_each => none
    ["OK"] | ["OK", "right" | "wrong", _, _, _] => "NEXT {@name}\n"
    ["OK", item, _, left, sign, right] => {
      check_that(@seen.add("{left} {sign} {right}"), "no item is repeated")

      // These pupils can only add.
      "ANSWER {@name} {item} {number(left) + number(right)}\n"
    }
    else => panic("unexpected reply: {reply}")
  }
}

fn run_lesson(port: net.Port) {
  var sockets = Conns<Int>.new(conns.Limits {
    max_unsent_bytes: 4096,
    max_connections: tablet_count,
    idle_timeout: 60s,
    write_timeout: 60s,
  })

  var tablets = List.filled_by(tablet_count, index => Tablet { name: pupil_name(index) })
  for index in 0..tablet_count {
    check_that(sockets.add(index, net.connect("127.0.0.1", port)), "a tablet connects")
    _ = sockets.send(index, "TABLET {tablet_token}\n")
  }

  while not sockets.is_empty() {
    sockets.wait()
    while sockets.next() is some(event) {
      if event is :read_closed(index) { sockets.close(index) }
      :data(index, chunk) = event else continue
      edit tablet = tablets[index]
      tablet.unread.add(chunk.utf8_lossy())
      if not tablet.unread.ends_with("\n") { continue }
      match tablet.hear(replace(edit tablet.unread, "")) {
        some(request) => _ = sockets.send(index, request)
        none => sockets.close(index)
      }
    }
  }

  check_that(tablets.all(tablet => tablet.seen.size == items_each), "every pupil finishes")
}

// Assigns each type to every pupil. 61 names are as many as fit in a line with the longest type.
fn assign_to_all(port: net.Port, kinds: [Text]) {
  _ = tasks.map_index(100, batch => {
    names = List.filled_by(100, index => pupil_name(100 * batch + index))
    groups = names.chunks(61).map(group => group.join(","))
    requests = kinds.flat_map(kind => groups.map(group => "ASSIGN {group} {kind} 100\n"))
    replies = ask(port, requests.join(""), requests.size)
    check_that(replies.all(reply => reply == "OK"), "practice is assigned")
  })
}

// The pupils with tablets have got all of a lesson's items right, in their oldest assignment.
fn check_assignments(port: net.Port, kinds: [Text]) {
  var expected: List<Text> = ["OK {pupil_count * kinds.size}"]
  for index in 0..pupil_count {
    for age, kind in kinds {
      right = if index < tablet_count and age == 0 { items_each } else { 0 }
      expected.push("{pupil_name(index)} {kind} 100 {right} 0")
    }
  }

  check_that(ask(port, "ASSIGNMENTS\n", expected.size) == expected, "every assignment is listed")
}

fn is_private(path: Path) -> Bool {
  details = file_details.metadata(path, false) else panic("a saved file is missing")
  (details.mode & 0o077) == 0
}

fn main() {
  port = settings.port("PORT") else panic("PORT isn't set")
  server = start_server(port)

  ask_for_every_pupil(port, "ENROLL")
  check_that(ask(port, "ENROLL one-more\n", 1) == ["ERR full"], "the school is full")

  before = all_ratings(port)
  run_lesson(port)
  after = all_ratings(port)
  check_that(after != before and total(after) == total(before), "points are only traded")

  kinds = ask(port, "TYPES\n", 17)[1..].map(line => "{line.cut(' ').0}")
  assign_to_all(port, kinds)
  run_lesson(port)
  check_that(all_ratings(port) == after, "assigned practice trades no points")
  check_assignments(port, kinds)

  _ = exec.stop(server, :kill, 10s)
  restarted = start_server(port)
  check_that(all_ratings(port) == after, "ratings survive a kill")
  check_assignments(port, kinds)

  types = ask(port, "TYPES\n", 17)
  ask_for_every_pupil(port, "REMOVE")
  _ = exec.stop(restarted, :kill, 10s)
  emptied = start_server(port)
  check_that(ask(port, "PUPILS\nASSIGNMENTS\n", 2) == ["OK 0", "OK 0"], "removals survive a kill")
  check_that(ask(port, "TYPES\n", 17) == types, "the types keep their ratings")

  ask_for_every_pupil(port, "ENROLL")
  check_that(
    ask(port, "NEXT {pupil_name(0)}\n", 1)[0].starts_with("OK {2 * items_each + 1} "),
    "item numbers carry on",
  )
  check_that(exec.stop(emptied, :term, 30s) is :exited(0), "the server stops cleanly")

  saved = io.list_names("data")
  check_that(
    saved.size > 0 and is_private("data") and saved.all(name => is_private("data/{name}")),
    "the machine's other users can't read what's saved",
  )
}
