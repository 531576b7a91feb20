// What the scripts use to start the built server and talk to it.
import error
import exec
import io
import net
import settings
import tasks

const teacher_token = "teacher-0123456789abcdef"
pub const tablet_token = "tablet-0123456789abcdef"

pub fn check_that(holds: Bool, rule: Str) {
  if not holds { panic("failed: {rule}") }
}

pub fn number(word: Str) -> Int { word.to_int() else panic("not a number") }

// Names are as long as they can be, which makes the longest listing.
pub fn pupil_name(index: Int) -> Text { "pupil-{index.zero_pad(26)}" }

// `memory` is the server's limit, written as STET_MEMORY is.
pub data Setup { port: net.Port, folder: Path, memory: Text? }

pub fn Setup.data_folder(self) -> Path { "{@folder}/data" }

fn Setup.log(self) -> Text {
  "The server's log, with a memory limit of {@memory else "none"}:\n{io.read_text("{@folder}/log")}"
}

fn Setup.start(self) -> exec.Child {
  program = Env.get("PROGRAM") else panic("PROGRAM isn't set")
  limit: List<Text> = if @memory is some(memory) { ["STET_MEMORY={memory}"] } else { [] }
  command = exec.any_program(
    "env",
    limit + [
      "TEACHER_TOKENS=jones:{teacher_token}",
      "TABLET_TOKENS=room:{tablet_token}",
      "{program}",
      "--listen",
      "127.0.0.1:{@port}",
      "--data",
      "{@data_folder()}",
    ],
  )
  streams = exec.Start { output: :pipe, error: :file("{@folder}/log", :truncate) }
  :started(process) = exec.start(command, streams) else panic("the server didn't start")
  if Exec.stream(process, :output)?.next() is none { panic("the server didn't start\n{@log()}") }
  process
}

pub type Server { pub readonly setup: Setup, process: exec.Child }

// Runs a scene with a server that has started on a new data folder.
pub fn with_server(memory: Text?, scene: fn(take Server) fails error.Error | io.Error) {
  port = settings.port("PORT") else panic("PORT isn't set")
  io.with_temp_folder(folder => {
    setup = Setup { port, folder, memory }
    scene(Server { setup, process: setup.start() }) catch e { panic("{e}\n{setup.log()}") }
  })
}

pub fn Server.shut_down(self) {
  ending = exec.stop(@process, :term, 30s)
  log = @setup.log()
  check_that(ending is :exited(0), "the server stops cleanly\n{log}")
  check_that(not log.contains("can't record"), "the stop is recorded\n{log}")
  check_that(not log.contains("couldn't save"), "a last snapshot is saved\n{log}")
}

pub type Stop = shutdown | kill

pub fn Server.restart(edit self, stop: Stop) {
  match stop {
    :shutdown => @shut_down()
    :kill => _ = exec.stop(@process, :kill, 10s)
  }

  @process = @setup.start()
}

// Sends a teacher's requests on a new connection, and returns that many lines of replies, or fewer
// if the last is `ERR down`.
pub fn ask(port: net.Port, requests: Str, line_count: Int) -> List<Text> {
  socket = net.connect("127.0.0.1", port)
  socket.add("TEACHER {teacher_token}\n{requests}".bytes)
  var received = List<u8>(), lines_left = line_count + 1
  while lines_left > 0 and not received.ends_with("\nERR down\n") {
    chunk = socket.next() else panic("the server closed the connection")
    lines_left -= chunk.count(byte => byte == '\n')
    received.extend(chunk)
  }

  text = received.utf8_lossy()
  text.lines()[1..].map(line => "{line}")
}

// The names of the types, easiest first.
pub fn kinds(port: net.Port) -> List<Text> {
  ask(port, "TYPES\n", 17)[1..].map(line => "{line.cut(' ').0}")
}

// Shares out the first `count` pupils among 100 connections. Each sends the requests for its names,
// which all have to succeed.
fn ask_in_shares(port: net.Port, count: Int, requests_for: concurrent fn([Text]) -> List<Text>) {
  names = List.filled_by(count, index => pupil_name(index))
  _ = tasks.map(names.chunks(count.ceil_div(100)).map(share => copy share), share => {
    requests = requests_for(share)
    replies = ask(port, requests.map(request => "{request}\n").join(""), requests.size)
    check_that(replies.all(reply => reply == "OK"), "every request like {requests[0]} succeeds")
  })
}

pub fn ask_for_each(port: net.Port, count: Int, verb: Str) {
  ask_in_shares(port, count, names => names.map(name => "{verb} {name}"))
}

// Assigns these types to each pupil. 61 names are as many as fit in a line with the longest type.
pub fn assign_to_each(port: net.Port, count: Int, types: [Text]) {
  ask_in_shares(port, count, names => {
    groups = names.chunks(61).map(group => group.join(","))
    types.flat_map(kind => groups.map(group => "ASSIGN {group} {kind} 100"))
  })
}
