// The time by which cooldown windows are measured. It never goes back, and a change to the
// machine's date doesn't move it while the server runs. The date only says how long a stop lasted.
import bytes { Bytes }

// What a command records of the machine's clocks.
pub data Reading { start_date: Moment, uptime: Duration }

pub type Stopwatch { start_date: Moment, started: MonotonicTime }

pub fn Stopwatch.start() -> Stopwatch {
  Stopwatch { start_date: Clock.now(), started: Clock.monotonic() }
}

pub fn Stopwatch.reading(self) -> Reading {
  Reading { start_date: @start_date, uptime: Clock.monotonic() - @started }
}

pub type SchoolClock {
  pub readonly now: Moment = Moment.epoch(),
  start_date: Moment = Moment.epoch(),  // The machine's date when the server last started.
  start_time: Moment = Moment.epoch(),  // This clock's time at that start.
}

pub SchoolClock is Bytes

pub fn SchoolClock.new() -> SchoolClock { SchoolClock {} }

pub fn SchoolClock.advance(edit self, reading: Reading) {
  claim @now >= old @now

  if reading.start_date != @start_date {
    @start_date = reading.start_date
    @start_time = max(reading.start_date, @now)
  }

  @now = max(@now, @start_time + reading.uptime)
}
