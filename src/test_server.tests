// The real rules, without the network or the disk.
import ./commands
import ./protocol
import ./queries
import ./school { School }
import ./school_clock { Reading }
import ./test_snapshot

const morning = Moment.from_seconds(1_800_000_000)

pub type Server { school: School, reading: Reading, seed: Int }

pub fn Server.new(seed: Int) -> Server {
  Server { school: School.new(), reading: Reading { start_date: morning, uptime: 0s }, seed }
}

// Returns the reply without its last line's end.
pub fn Server.send(edit self, line: Str) -> Text {
  @seed += 1
  reply = {
    match protocol.parse(line.bytes, @reading, @seed) {
      :command(command) => commands.run(edit @school, command)
      :query(query) => queries.run(@school, query)
    }
  } catch refusal {
    refusal.reply()
  }

  reply.text.strip_suffix("\n") else panic("a reply's last line has no end")
}

pub fn Server.pass_time(edit self, time: Duration) { @reading.uptime += time }

// Starts again from a snapshot, after a stop of this length.
pub fn Server.restart(edit self, stop: Duration) {
  @school = test_snapshot.saved_and_opened(@school)
  @reading = Reading { start_date: @reading.start_date + @reading.uptime + stop, uptime: 0s }
}
