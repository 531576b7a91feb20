// What the scripts use to start the built server and talk to it.
import error
import exec
import io
import net
import settings
import tasks

const teacher_token = "teacher-0123456789abcdef"
pub const tablet_token = "tablet-0123456789abcdef"

pub fn check_that(holds: Bool, rule: Str) {
  if not holds { panic("failed: {rule}") }
}

pub fn number(word: Str) -> Int { word.to_int() else panic("not a number") }

// Names are as long as they can be, which makes the longest listing.
pub fn pupil_name(index: Int) -> Text { "pupil-{index.zero_pad(26)}" }

pub fn start_server(port: net.Port) -> exec.Child { start(port, [], "data", :inherit) }

fn start(port: net.Port, variables: [Text], folder: Path, log: exec.Stdio) -> exec.Child {
  program = Env.get("PROGRAM") else panic("PROGRAM isn't set")
  command = exec.any_program(
    "env",
    variables + [
      "TEACHER_TOKENS=jones:{teacher_token}",
      "TABLET_TOKENS=room:{tablet_token}",
      "{program}",
      "--listen",
      "127.0.0.1:{port}",
      "--data",
      "{folder}",
    ],
  )
  :started(server) = exec.start(command, exec.Start { output: :pipe, error: log })
    else panic("the server didn't start")
  if Exec.stream(server, :output)?.next() is none { panic("the server didn't start") }
  server
}

// A school whose server has a limit on its memory, written as STET_MEMORY is.
pub data Limited { port: net.Port, folder: Path, memory: Text }

pub fn Limited.start(self) -> exec.Child {
  start(@port, ["STET_MEMORY={@memory}"], "{@folder}/data", :file("{@folder}/log", :truncate))
}

pub fn Limited.stop(self, server: exec.Child) {
  ending = exec.stop(server, :term, 60s)
  log = io.read_text("{@folder}/log")
  check_that(ending is :exited(0), "the server stops cleanly at {@memory}\n{log}")
  check_that(not log.contains("can't record"), "the stop is recorded at {@memory}\n{log}")
  check_that(not log.contains("couldn't save"), "a last snapshot is saved at {@memory}\n{log}")
}

pub fn with_limited_school(memory: Str, scene: fn(Limited) fails error.Error | io.Error) {
  port = settings.port("PORT") else panic("PORT isn't set")
  io.with_temp_folder(folder => {
    scene(Limited { port, folder, memory }) catch e {
      panic("{e}, at {memory}\n{io.read_text("{folder}/log")}")
    }
  })
}

// Sends a teacher's requests on a new connection, and returns that many lines of replies, or fewer
// if the last is `ERR down`.
pub fn ask(port: net.Port, requests: Str, line_count: Int) -> List<Text> {
  socket = net.connect("127.0.0.1", port)
  socket.add("TEACHER {teacher_token}\n{requests}".bytes)
  var received = List<u8>(), lines_left = line_count + 1
  while lines_left > 0 and not received.ends_with("\nERR down\n") {
    chunk = socket.next() else panic("the server closed the connection")
    lines_left -= chunk.count(byte => byte == '\n')
    received.extend(chunk)
  }

  text = received.utf8_lossy()
  text.lines()[1..].map(line => "{line}")
}

// The names of the types, easiest first.
pub fn kinds(port: net.Port) -> List<Text> {
  ask(port, "TYPES\n", 17)[1..].map(line => "{line.cut(' ').0}")
}

// Shares out the first `count` pupils among 100 connections. Each sends the requests for its names,
// which all have to succeed.
fn ask_in_shares(port: net.Port, count: Int, requests_for: concurrent fn([Text]) -> List<Text>) {
  names = List.filled_by(count, index => pupil_name(index))
  _ = tasks.map(names.chunks(count.ceil_div(100)).map(share => copy share), share => {
    requests = requests_for(share)
    replies = ask(port, requests.map(request => "{request}\n").join(""), requests.size)
    check_that(replies.all(reply => reply == "OK"), "every request like {requests[0]} succeeds")
  })
}

pub fn ask_for_each(port: net.Port, count: Int, verb: Str) {
  ask_in_shares(port, count, names => names.map(name => "{verb} {name}"))
}

// Assigns these types to each pupil. 61 names are as many as fit in a line with the longest type.
pub fn assign_to_each(port: net.Port, count: Int, types: [Text]) {
  ask_in_shares(port, count, names => {
    groups = names.chunks(61).map(group => group.join(","))
    types.flat_map(kind => groups.map(group => "ASSIGN {group} {kind} 100"))
  })
}

// Enrolls this many pupils, and assigns them every type, hardest first, so that the items that
// they're served keep cooling down for a day.
pub fn enroll_with_work(port: net.Port, count: Int) {
  ask_for_each(port, count, "ENROLL")
  assign_to_each(port, count, kinds(port).reversed())
}

// Asks for this many items for each of the first `count` pupils. Returns false if any request got
// `ERR down`.
pub fn serve_to_each(port: net.Port, count: Int, items: Int) -> Bool {
  were_served = tasks.map_index(100, first => {
    for index in first..count by 100 {
      replies = ask(port, "NEXT {pupil_name(index)}\n".repeat(items), items)
      if replies.last() == "ERR down" { return false }
      check_that(replies.all(reply => reply.starts_with("OK ")), "every item is served")
    }

    true
  })

  not were_served.has(false)
}
