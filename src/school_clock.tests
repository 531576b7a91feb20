const morning = Moment.from_seconds(1_800_000_000)

fn after(readings: [(Moment, Duration)]) -> Moment {
  var clock = SchoolClock.new()
  for (start_date, uptime) in readings { clock.advance(Reading { start_date, uptime }) }

  clock.now
}

test "the time that the server was stopped counts" {
  expect after([(morning, 1m), (morning + 2h, 1m)]) == morning + 2h + 1m
}

test "readings that arrive out of order don't turn it back" {
  expect after([(morning, 2m), (morning, 1m)]) == morning + 2m
}

test "after a start on an earlier date, it runs on from where it was" {
  expect after([(morning, 1m), (Moment.epoch(), 1m), (Moment.epoch(), 3m)]) == morning + 4m
}
