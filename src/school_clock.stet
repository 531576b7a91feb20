// The time by which cooldown windows are measured. It never goes back, and a change to the
// machine's date doesn't move it while the server runs. The date only says how long a stop lasted.
import bytes { Bytes }

// What a command records of the machine's clocks.
pub data Reading { start_date: Moment, uptime: Duration }

pub type Stopwatch { start_date: Moment, started: MonotonicTime }

pub fn Stopwatch.start() -> Stopwatch {
  claim last Clock.now returned date and result.start_date == date
  claim last Clock.monotonic returned time and result.started == time

  Stopwatch { start_date: Clock.now(), started: Clock.monotonic() }
}

pub fn Stopwatch.reading(self) -> Reading {
  claim result.start_date == @start_date
  claim last Clock.monotonic returned time and result.uptime == time - @started

  Reading { start_date: @start_date, uptime: Clock.monotonic() - @started }
}

pub type SchoolClock {
  pub readonly now: Moment = Moment.epoch(),
  start_date: Moment = Moment.epoch(),  // The machine's date when the server last started.
  start_time: Moment = Moment.epoch(),  // This clock's time at that start.
}

pub SchoolClock is Bytes

pub fn SchoolClock.new() -> SchoolClock { SchoolClock {} }

pub fn SchoolClock.advance(edit self, reading: Reading) {
  claim @now >= old @now
  claim self == (old self).advanced(reading)

  if reading.start_date != @start_date {
    @start_date = reading.start_date
    @start_time = max(reading.start_date, @now)
  }

  @now = max(@now, @start_time + reading.uptime)
}

pub spec fn SchoolClock.advanced(self, reading: Reading) -> SchoolClock {
  is_same_run = reading.start_date == @start_date
  start_time = if is_same_run { @start_time } else { max(reading.start_date, @now) }
  SchoolClock {
    now: max(@now, start_time + reading.uptime),
    start_date: reading.start_date,
    start_time,
  }
}

// While the server runs, the clock never gains on real time, which would end a window early.
pub proof fn never_runs_fast(clock: SchoolClock, first: Reading, second: Reading) {
  require first.start_date == second.start_date and first.uptime <= second.uptime

  claim clock.advanced(first).advanced(second).now - clock.advanced(first).now
    <= second.uptime - first.uptime
}

// After a start on a date that isn't behind the clock, it shows that date plus the time since. So
// the time for which the server was stopped counts toward a window.
pub proof fn a_stop_counts(clock: SchoolClock, first: Reading, second: Reading) {
  require first.start_date != clock.start_date and first.start_date >= clock.now
  require first.start_date == second.start_date and 0s <= first.uptime <= second.uptime

  claim clock.advanced(first).now == first.start_date + first.uptime
  claim clock.advanced(first).advanced(second).now == first.start_date + second.uptime
}
