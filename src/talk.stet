// Handles one connection. A reply is sent only once all that it reports is on disk.
import error
import net
import runtime
import server/listener
import server/state_machine
import ./access { Role }
import ./commands { Command }
import ./protocol
import ./queries { Lookup, Outcome, Query }
import ./refusal { Refusal }
import ./reply { Reply }
import ./school { SavedSchool }
import ./school_clock { Stopwatch }

pub shared port Engine =
  state_machine.Machine<SavedSchool, Command, Lookup, Reply, Refusal, Outcome>

const max_tablet_line_size = 256
const max_teacher_line_size = 2048  // An ASSIGN may name a whole class.
const signed_in_idle_timeout = 1h   // A tablet may lie idle for most of a lesson.

pub const options: listener.Options = listener.Options {
  idle_timeout: 10s,  // This is the time that a client has to sign in.
  request_read_timeout: 30s,
  shutdown_timeout: 4s,
}

pub fn handle_connection(
  edit connection: listener.Connection,
  tokens: access.Tokens,
  stopwatch: Stopwatch,
) {
  // No request is run before a sign-in, or with any role but the one that it gave.
  claim before respond(_, role, _, _) { last access.sign_in returned given and given == role }

  first_line = read_request(edit connection, access.max_sign_in_size)
  role = access.sign_in(connection.socket, first_line, tokens)
    else return connection.send(Refusal.token.reply().text)
  connection.idle_timeout = signed_in_idle_timeout
  connection.send(Reply.ok().text)

  max_size = if role is :teacher { max_teacher_line_size } else { max_tablet_line_size }
  loop {
    line = read_request(edit connection, max_size)
    respond(edit connection, role, line, stopwatch) catch e {
      match e {
        // The client may be speaking another protocol, so its later lines mustn't be run.
        Refusal(:unknown) => return connection.send(Refusal.unknown.reply().text)
        Refusal(reason) => connection.send(reason.reply().text)
        error.Error(failure) => {
          Log.line("can't complete a request: {failure}")
          return connection.send(Refusal.down.reply().text)
        }
        listener.EndReason(reason) => fail reason
      }
    }
  }
}

fn read_request(edit connection: listener.Connection, max_size: Int) -> List<u8> {
  connection.mark_idle()  // A shutdown doesn't wait for a connection that is between requests.
  connection.read_line(max_size)
}

// Runs a request and sends its reply, or fails with a refusal for the caller to send.
fn respond(edit connection: listener.Connection, role: Role, line: [u8], stopwatch: Stopwatch) {
  // A tablet can only ask for items and answer them.
  claim before state_machine.execute<SavedSchool, Command, Lookup, Reply>(_, command) {
    role is :teacher or command is :next(_, _, _) | :answer(_, _, _)
  }

  claim if role is not :teacher { state_machine.look_up never called }

  request = protocol.parse(line, stopwatch.reading(), Random.below(Int.max_value()))
  if not role.may_send(request) { fail Refusal.denied }
  match request {
    :command(command) => connection.send(state_machine.execute(Engine, command).text)
    :query(query) => send_report(edit connection, query)
  }
}

// Only the engine knows how large a report is, and only a connection can set memory aside for it.
// That memory is held until the report has been sent.
fn send_report(edit connection: listener.Connection, query: Query) {
  var room: Size = 0, held: runtime.Reservation? = none
  loop {
    match take state_machine.look_up(Engine, Lookup { query, room }) {
      :reply(reply) => return connection.send(reply.text)
      :refused(refusal) => fail refusal
      :needs_room(bytes) => {
        room = bytes

        // The school may have grown since the last try, whose room mustn't count against this one.
        held = none
        held = runtime.reserve(room) else fail error.other("there's no memory for a report")
      }
    }
  }
}

pub fn send_goodbye(socket: net.Conn, reason: listener.EndReason) {
  match reason {
    :full => _ = Net.write(socket, Refusal.busy.reply().text)
    :too_long => _ = Net.write(socket, Refusal.too_long.reply().text)
    :draining | :idle | :stopped(_) | :closed | :aborted => {}
  }
}
