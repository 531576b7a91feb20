// The time by which cooldown windows are measured. It never goes back, and a change to the
// machine's date doesn't move it while the server runs. The date only says how long a stop lasted.
import bytes { Bytes }

// What a command records of the machine's clocks.
pub data Reading {
  start_date: Moment,
  uptime: Duration,

  // How much further than the uptime the date has moved, because it was set or the machine slept.
  date_shift: Duration = 0s,
}

pub fn Reading.date(self) -> Moment { @start_date + @uptime + @date_shift }

pub type Stopwatch { start_date: Moment, started: MonotonicTime }

pub fn Stopwatch.start() -> Stopwatch {
  claim last Clock.now returned date and result.start_date == date
  claim last Clock.monotonic returned time and result.started == time

  Stopwatch { start_date: Clock.now(), started: Clock.monotonic() }
}

pub fn Stopwatch.reading(self) -> Reading {
  claim result.start_date == @start_date
  claim last Clock.monotonic returned time and result.uptime == time - @started
  claim last Clock.now returned date and result.date() == date

  uptime = Clock.monotonic() - @started
  Reading { start_date: @start_date, uptime, date_shift: Clock.now() - (@start_date + uptime) }
}

pub type SchoolClock {
  pub readonly now: Moment = Moment.epoch(),
  start_date: Moment = Moment.epoch(),  // The machine's date when the server last started.
  start_time: Moment = Moment.epoch(),  // This clock's time at that start.
  lag: Duration = 0s,                   // How far the date was last seen to be ahead of this clock.
}

pub SchoolClock is Bytes

pub fn SchoolClock.new() -> SchoolClock { SchoolClock {} }

pub fn SchoolClock.advance(edit self, reading: Reading) {
  claim @now >= old @now
  claim self == (old self).advanced(reading)

  if reading.start_date != @start_date {
    @start_date = reading.start_date
    @start_time = max(reading.start_date - @lag, @now)
  }

  @now = max(@now, @start_time + reading.uptime)
  @lag = max(reading.date() - @now, 0s)
}

// Notes where the date has got to, so that the next start counts only the stop itself.
pub fn SchoolClock.stop(edit self, reading: Reading) {
  claim if reading.start_date == old @start_date {
    self == (old self).advanced(reading)
  } else {
    @now == old @now and @lag >= old @lag
  }

  if reading.start_date == @start_date {
    @advance(reading)
  } else {
    // This run served no item. It may have been stopped because its date was wrong, so that date
    // doesn't set the clock.
    @lag += max(reading.date_shift, 0s)
  }
}

pub spec fn SchoolClock.advanced(self, reading: Reading) -> SchoolClock {
  is_same_run = reading.start_date == @start_date
  start_time = if is_same_run { @start_time } else { max(reading.start_date - @lag, @now) }
  now = max(@now, start_time + reading.uptime)
  SchoolClock {
    now,
    start_date: reading.start_date,
    start_time,
    lag: max(reading.date() - now, 0s),
  }
}

// While the server runs, the clock never gains on real time, which would end a window early.
pub proof fn never_runs_fast(clock: SchoolClock, first: Reading, second: Reading) {
  require first.start_date == second.start_date and first.uptime <= second.uptime

  claim clock.advanced(first).advanced(second).now - clock.advanced(first).now
    <= second.uptime - first.uptime
}

// Nor does a restart gain on real time. It adds no more than the date has moved since the last
// reading, whatever the date did before that.
pub proof fn a_restart_gains_nothing(clock: SchoolClock, last: Reading, first: Reading) {
  require first.start_date != last.start_date and first.uptime >= 0s

  claim clock.advanced(last).advanced(first).now - clock.advanced(last).now
    <= max(first.start_date - last.date(), 0s) + first.uptime
}

// It adds all of that, unless the date was behind the clock. So a stop counts toward a window.
pub proof fn a_stop_counts(clock: SchoolClock, last: Reading, first: Reading, second: Reading) {
  require first.start_date != last.start_date
  require clock.advanced(last).now <= last.date() <= first.start_date
  require first.start_date == second.start_date and 0s <= first.uptime <= second.uptime

  claim clock.advanced(last).advanced(first).now
    == clock.advanced(last).now + (first.start_date - last.date()) + first.uptime
  claim clock.advanced(last).advanced(first).advanced(second).now
    == clock.advanced(last).now + (first.start_date - last.date()) + second.uptime
}
