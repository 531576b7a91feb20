const morning = Moment.from_seconds(1_800_000_000)

fn after(readings: [(Moment, Duration)]) -> Moment {
  var clock = SchoolClock.new()
  for (start_date, uptime) in readings { clock.advance(Reading { start_date, uptime }) }

  clock.now
}

test "the time that the server was stopped counts" {
  expect after([(morning, 1m), (morning + 2h, 1m)]) == morning + 2h + 1m
}

test "readings that arrive out of order don't turn it back" {
  expect after([(morning, 2m), (morning, 1m)]) == morning + 2m
}

test "after a start on an earlier date, it runs on from where it was" {
  expect after([(morning, 1m), (Moment.epoch(), 1m), (Moment.epoch(), 3m)]) == morning + 4m
}

// The clock after a first run that served an item at its start, and ended with these readings.
fn stopped(readings: [Reading]) -> SchoolClock {
  var clock = SchoolClock.new()
  clock.advance(Reading { start_date: morning, uptime: 0s })
  for reading in readings { clock.stop(reading) }

  clock
}

fn SchoolClock.time_at_start(take self, start_date: Moment) -> Moment {
  @advance(Reading { start_date, uptime: 0s })
  @now
}

test "after the date has moved forward, a stop counts for just its own length" {
  clock = stopped([Reading { start_date: morning, uptime: 1m, date_shift: 16h }])
  expect clock.time_at_start(morning + 16h + 3m) == morning + 3m
}

test "a date that was set back, and put right during a stop, doesn't make the stop longer" {
  clock = stopped([Reading { start_date: morning, uptime: 1m, date_shift: -48h }])
  expect clock.time_at_start(morning + 3m) == morning + 3m
}

test "a run on a wrong date leaves no mark, if it served no item" {
  clock = stopped([Reading { start_date: morning + each(-48h, 48h), uptime: 1m }])
  expect clock.time_at_start(morning + 3m) == morning + 3m
}
