// drills --listen HOST:PORT [--data DIR]
//
// Serves arithmetic items to pupils' tablets, and reports to teachers. README.md has the protocol.
// Their tokens are in TABLET_TOKENS and TEACHER_TOKENS.
import cli
import error
import net
import system
import tasks
import server/listener
import server/state_machine
import ./access
import ./commands { Command }
import ./privacy
import ./queries
import ./refusal { Refusal }
import ./reply { Reply }
import ./school { SavedSchool }
import ./school_clock { Stopwatch }
import ./talk { Engine }

// A client's only way to the school is through the function that checks the connection's role.
claim never uses state_machine.execute except [talk.respond, record_stop]
claim never uses state_machine.look_up except [talk.respond]
claim never uses state_machine.call_all except [state_machine.execute, state_machine.look_up]
claim never uses talk.respond except [talk.handle_connection]

data Options is cli.Cli {
  listen: net.Address,  // where tablets and teachers connect
  data: cli.File?,      // the folder that holds ratings and history (data by default)
}

fn serve(address: net.Address, tokens: access.Tokens) {
  stopwatch = Stopwatch.start()
  has_listened = listener.serve(
    address.host,
    address.port,
    talk.options,
    port => Console.line("listening on {address.line_with_port(port)}"),
    connection => talk.handle_connection(edit connection, tokens, stopwatch),
    talk.send_goodbye,
  )
  if not has_listened { fail error.other("couldn't listen") }
  record_stop(stopwatch)
}

// If this can't be saved, the next start times the stop from the last item, as after a crash.
fn record_stop(stopwatch: Stopwatch) {
  claim before state_machine.execute<SavedSchool, Command, queries.Lookup, Reply>(_, command) {
    command is :stop(_)
  }

  _ = tasks.limit_waits(
    2s,
    () => state_machine.execute(Engine, :stop(stopwatch.reading())),
  ) catch e {
    Log.line("can't record the time of this stop: {e}")
  }
}

fn run_command(edit saved: SavedSchool, command: Command) -> Reply fails Refusal {
  // The engine lets no other code edit its school. So only the engine restores that, as it loads
  // the data folder at a start, or loads it again to undo commands that it couldn't keep.
  claim never uses SavedSchool.restore
  claim never uses SavedSchool.restore_whole

  commands.run(edit saved.school, command)
}

fn main() {
  system.private_file_modes()  // so that this machine's other users can't read what it saves
  options = cli.read<Options>("drills")
  tokens = access.tokens_from_env()
  folder: Path = options.data?.path() else "data"
  with Engine = state_machine.new() {
    state_machine.run(
      Engine,
      folder,
      SavedSchool.new,
      config: state_machine.Config<Command> { may_grow: commands.may_grow },
      execute: run_command,
      look_up: (saved, lookup) => queries.run_if_room(saved.school, lookup),
      serve: () => serve(options.listen, tokens),
    )
  }
}
