// The items that one pupil has been served lately, and the rule against repeating them.
must not panic

import bytes { Bytes }
import random
import ./items { Item, Kind, Question }

// A quota, so that no tablet can fill the server's memory.
const max_cooling = 1000

// A type with few items has a short window, or a pupil would soon run out of them.
pub table cooldown(kind: Kind) -> Duration {
  :add_to_10 or :subtract_to_10 or :tables_to_5                             => 5m
  :add_to_20 or :subtract_to_20 or :tables_to_12 or :division_facts         => 10m
  :add_2_digit or :subtract_2_digit or :add_carrying or :subtract_borrowing => 24h
  :add_3_digit or :subtract_3_digit                                         => 24h
  :short_multiplication or :short_division or :long_multiplication          => 24h
}

// The windows that README.md promises. Claims use this and not `cooldown`, so that a slip in that
// table fails a proof.
pub spec fn promised_window(kind: Kind) -> Duration {
  if kind is :add_to_10 | :subtract_to_10 | :tables_to_5 { return 5m }
  if kind is :add_to_20 | :subtract_to_20 | :tables_to_12 | :division_facts { return 10m }
  24h
}

// For each question, the time at which its window ends.
pub type History { pub readonly cooling_until: Map<Question, Moment> = Map() }

pub History is Bytes

pub fn History.new() -> History { History {} }

// Use this in place of a copy that's to be kept. A Map that's copied or read back has no spare
// room, so its next item would double it, and a school could outgrow its memory just by restarting.
// This one has the room that it would have got by growing.
pub fn History.regrown(self) -> History {
  claim result.cooling_until == @cooling_until

  var history = History {}
  for question, until in @cooling_until { history.cooling_until[question] = until }

  history
}

pub spec fn History.is_cooling(self, question: Question, now: Moment) -> Bool {
  @cooling_until.get(question) is some(until) and now < until
}

// Every window of `earlier` that's still open is kept as it was.
pub spec fn History.remembers(self, earlier: History, now: Moment) -> Bool {
  every question, until in earlier.cooling_until {
    until <= now or @cooling_until.get(question) == until
  }
}

// The pupil has 1,000 items cooling down, or all of this kind's.
pub spec fn History.has_none_free(self, kind: Kind, now: Moment) -> Bool {
  @cooling_until.count((_, until) => now < until) >= 1000
    or every question: Question { not kind.has(question) or @is_cooling(question, now) }
}

// Every kind that's listed before this one has no free item.
pub spec fn History.is_first_free(self, kind: Kind, kinds: [Kind], now: Moment) -> Bool {
  any at in 0..kinds.size {
    kinds[at] == kind and every earlier in 0..at { @has_none_free(kinds[earlier], now) }
  }
}

// The item wasn't cooling down, and its whole window has begun.
pub spec fn History.has_served(self, earlier: History, item: Item, now: Moment) -> Bool {
  not earlier.is_cooling(item.question, now)
    and @cooling_until.get(item.question) == now + promised_window(item.kind)
}

// Draws an item that isn't cooling down, and starts its window. Returns none if the kind has no
// such item, or if the quota is used up.
pub fn History.serve(edit self, kind: Kind, now: Moment, edit rng: random.Rng) -> Item? {
  claim if result is some(item) {
    item.kind == kind
      and not (old self).is_cooling(item.question, now)
      and @cooling_until.get(item.question) == now + promised_window(kind)
  }

  claim @remembers(old self, now)

  // A pupil only goes without if they have to, and that takes nothing from the other kinds.
  claim if result is none {
    (old self).has_none_free(kind, now) and every other: Kind {
      @has_none_free(other, now) == (old self).has_none_free(other, now)
    }
  }

  // No window starts but the item's.
  claim every question, until in @cooling_until {
    result?.question == question or (old @cooling_until).get(question) == until
  }

  @cooling_until.retain((_, until) => now < until)
  if @cooling_until.size >= max_cooling { return none }
  item = try items.draw(kind, edit rng, question => not @cooling_until.has(question))
  @cooling_until[item.question] = now + cooldown(kind)
  item
}
