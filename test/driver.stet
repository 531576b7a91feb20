// What the scripts use to start the built server and talk to it.
import exec
import net
import tasks

const teacher_token = "teacher-0123456789abcdef"
pub const tablet_token = "tablet-0123456789abcdef"

pub fn check_that(holds: Bool, rule: Str) {
  if not holds { panic("failed: {rule}") }
}

pub fn number(word: Str) -> Int { word.to_int() else panic("not a number") }

// Names are as long as they can be, which makes the longest listing.
pub fn pupil_name(index: Int) -> Text { "pupil-{index.zero_pad(26)}" }

pub fn start_server(port: net.Port) -> exec.Child {
  program = Env.get("PROGRAM") else panic("PROGRAM isn't set")
  command = exec.any_program("env", [
    "TEACHER_TOKENS=jones:{teacher_token}",
    "TABLET_TOKENS=room:{tablet_token}",
    "{program}",
    "--listen",
    "127.0.0.1:{port}",
  ])
  :started(server) = exec.start(command, exec.Start { output: :pipe, error: :inherit })
    else panic("the server didn't start")
  if Exec.stream(server, :output)?.next() is none { panic("the server didn't start") }
  server
}

// Sends a teacher's requests on a new connection, and returns that many lines of replies.
pub fn ask(port: net.Port, requests: Str, line_count: Int) -> List<Text> {
  socket = net.connect("127.0.0.1", port)
  socket.add("TEACHER {teacher_token}\n{requests}".bytes)
  var received = List<u8>(), lines_left = line_count + 1
  while lines_left > 0 {
    chunk = socket.next() else panic("the server closed the connection")
    lines_left -= chunk.count(byte => byte == '\n')
    received.extend(chunk)
  }

  text = received.utf8_lossy()
  text.lines()[1..].map(line => "{line}")
}

// The names of the types, easiest first.
pub fn kinds(port: net.Port) -> List<Text> {
  ask(port, "TYPES\n", 17)[1..].map(line => "{line.cut(' ').0}")
}

// Shares out the first `count` pupils among 100 connections. Each sends the requests for its names,
// which all have to succeed.
fn ask_in_shares(port: net.Port, count: Int, requests_for: concurrent fn([Text]) -> List<Text>) {
  names = List.filled_by(count, index => pupil_name(index))
  _ = tasks.map(names.chunks(count.ceil_div(100)).map(share => copy share), share => {
    requests = requests_for(share)
    replies = ask(port, requests.map(request => "{request}\n").join(""), requests.size)
    check_that(replies.all(reply => reply == "OK"), "every request like {requests[0]} succeeds")
  })
}

pub fn ask_for_each(port: net.Port, count: Int, verb: Str) {
  ask_in_shares(port, count, names => names.map(name => "{verb} {name}"))
}

// Assigns these types to each pupil. 61 names are as many as fit in a line with the longest type.
pub fn assign_to_each(port: net.Port, count: Int, types: [Text]) {
  ask_in_shares(port, count, names => {
    groups = names.chunks(61).map(group => group.join(","))
    types.flat_map(kind => groups.map(group => "ASSIGN {group} {kind} 100"))
  })
}
