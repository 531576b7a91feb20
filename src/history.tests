const morning = Moment.from_seconds(1_800_000_000)

test "a pupil gets each item once, and then none until the window ends" {
  var history = History.new(), rng = random.new(1), seen = Set<Question>()
  for _ in 0..45 {
    item = history.serve(:add_to_10, morning, edit rng) else panic("45 items are free")
    expect seen.add(item.question)
  }

  expect history.serve(:add_to_10, morning + 5m - 1us, edit rng) is none
  expect history.serve(:subtract_to_10, morning + 5m - 1us, edit rng) is not none
  expect history.serve(:add_to_10, morning + 5m, edit rng) is not none
  expect history.cooling_until.size == 2
}

test "a pupil can have a thousand items cooling down, and no more" {
  var history = History.new(), rng = random.new(1)
  for _ in 0..1000 {
    expect history.serve(:add_3_digit, morning, edit rng) is not none
  }

  expect history.serve(:add_to_10, morning + 23h, edit rng) is none
  expect history.serve(:add_to_10, morning + 24h, edit rng) is not none
}

type Burst { after_seconds: u8, is_adding: Bool, count: u8 }

test "a history agrees with a list of all that was served" (bursts: [Burst; 5], seed: u32) {
  var history = History.new(), rng = random.new(seed), now = morning
  var served = List<(Moment, Item)>()
  for burst in bursts {
    now = now + 1s * burst.after_seconds
    (kind, total): (Kind, Int) = if burst.is_adding { (:add_to_10, 45) } else { (:tables_to_5, 48) }
    for _ in 0..burst.count % 64 {
      recent = served.filter(((at, item)) => item.kind == kind and now - at < 5m)
      item = history.serve(kind, now, edit rng) else {
        expect recent.size == total
        break
      }

      expect recent.all(((_, earlier)) => earlier != item)
      served.push((now, item))
    }
  }
}
