// All that the server saves, and the ways in which it can change. school_terms.stet defines the
// terms that its claims use, and school_snapshot.stet saves and loads it.
must only panic explicitly

part school_snapshot, school_terms

import bytes { Bytes }
import server/state_machine
import ./assignments { Count }
import ./history { History }
import ./items { Kind }
import ./leavers { Leaver, Leavers }
import ./pupil { Mark, Pupil, Served }
import ./pupil_name { Name }
import ./ratings { KindRatings }
import ./refusal { Refusal }
import ./school_clock { Reading, SchoolClock }

const max_pupils = 10_000

pub type School {
  pub readonly pupils: Map<Name, Pupil> = Map(),
  pub readonly kinds: KindRatings = KindRatings.new(),
  pub readonly clock: SchoolClock = SchoolClock.new(),
  pub readonly leavers: Leavers = Leavers.new(),
}
  // These also bind any method that's added later.
  claim every method { @keeps_windows(old self) and @reopens_no_item(old self) }
  claim every method except [serve, stop] { @clock == old @clock }
  claim every method except [answer] { identical(@kinds, old @kinds) }
  claim every method except [enroll, remove] { @keeps_roll(old self) }
  claim every method except [answer, reset, remove] {
    @keeps_pupils_ratings(old self) and @keeps_steps(old self)
  }
  claim every method except [answer, reset, remove, assign, unassign] {
    @keeps_assignments(old self)
  }
  claim every method except [serve, answer, reset, remove, unassign] { @keeps_open_items(old self) }
  claim every method except [answer] { @credits_no_work(old self) }
  claim every method except [reset, remove, unassign] { @loses_no_work(old self) }

pub fn School.new() -> School {
  claim result.pupils.is_empty()
  claim every kind: Kind { result.kinds.of(kind) == 1500 + 100 * Int(kind) }

  School {}
}

pub fn School.enroll(edit self, name: Name) {
  claim succeeds == (not (old @pupils).has(name) and (old @pupils).size < 10_000)
  claim if succeeds { @pupils[name].is_fresh() } else { identical(self, old self) }
  claim @keeps_others(old self, name)

  if @pupils.has(name) { fail Refusal.exists }
  if @pupils.size >= max_pupils { fail Refusal.full }
  @pupils[name] = @leavers.admit(name)
}

pub fn School.remove(edit self, name: Name) {
  claim succeeds == (old @pupils).has(name)
  claim not @pupils.has(name)
  claim if succeeds { @pupils.size == (old @pupils).size - 1 } else { identical(self, old self) }
  claim @keeps_others(old self, name)

  pupil = @pupils.swap_remove(name) else fail Refusal.missing
  @leavers.add(name, pupil)
  @leavers.drop_ended_windows(@clock.now)
}

pub fn School.serve(edit self, name: Name, reading: Reading, seed: Int) -> Served {
  // **No repeats.** The item isn't in a window, and a whole window now begins for it.
  claim if succeeds {
    not (old @pupils)[name].history.is_cooling(result.item.question, @clock.now)
      and @pupils[name].history.cooling_until.get(result.item.question)
        == @clock.now + history.promised_window(result.item.kind)
  }

  // An enrolled pupil is only refused if no item that's assigned or suits them is free. Their open
  // item then stays as it was.
  claim if fails and (old @pupils).get(name) is some(pupil) {
    pupil.has_to_wait(@kinds, @clock.now)
      and @pupils[name].open_item == pupil.open_item
      and @pupils[name].purpose == pupil.purpose
  }

  // Those windows go by the time of this request.
  claim if (old @pupils).has(name) { @clock == (old @clock).advanced(reading) }

  // It's assigned or suits the pupil, and it's the item that their answer will be marked against.
  claim if succeeds {
    (old @pupils)[name].is_due(result.item.kind, @pupils[name].purpose, @kinds, @clock.now)
      and @pupils[name].open_item == result.item
      and @pupils[name].served_count == result.number
  }

  // **Within reach.** An ordinary item is at most one type from the step, whatever the ratings are.
  claim if succeeds and @pupils[name].purpose is :ordinary {
    (Int(result.item.kind) - Int((old @pupils)[name].step.kind)).abs() <= 1
  }

  claim if succeeds { result.number == (old self).last_number_of(name) + 1 }

  claim @keeps_others(old self, name)
  claim @pupils.has(name) == (old @pupils).has(name)

  edit pupil = @pupils.get(name) else fail Refusal.missing
  @clock.advance(reading)
  pupil.serve(@kinds, @clock.now, seed)
}

pub fn School.answer(edit self, name: Name, number: Int, given: Int) -> Mark {
  // **Marked once.** An answer counts exactly when it's for the open item, which it then closes.
  claim succeeds
    == ((old @pupils).get(name) is some(pupil)
      and pupil.open_item is not none
      and pupil.served_count == number)
  claim if succeeds {
    (old @pupils)[name].open_item == result.item
      and result.is_right == (given == result.item.answer)
      and @pupils[name].open_item is none
  }

  // **Zero sum.** The type loses just what the pupil gains, and no other rating changes.
  claim if succeeds {
    @pupils[name].rating == (old @pupils)[name].rating + result.change
      and @kinds.of(result.item.kind) == (old @kinds).of(result.item.kind) - result.change
      and result.rating == @pupils[name].rating
      and every other: Kind {
        other == result.item.kind or @kinds.of(other) == (old @kinds).of(other)
      }
  }

  claim @keeps_others(old self, name)
  claim if fails { identical(self, old self) }

  // A right answer never costs a pupil points, and a wrong one never earns any.
  claim if succeeds {
    if result.is_right { result.change >= 0 } else { result.change <= 0 }
  }

  // The change and the pupil's rating in the type both go by the ratings just before this answer.
  spec was = (old @pupils).get(name) else Pupil.new()
  claim if succeeds and was.purpose is :ordinary {
    kind_rating = (old @kinds).of(result.item.kind)
    result.change
        == ratings.traded_points(was.rating, kind_rating, result.is_right, was.tally.stake())
      and @pupils[name].tally.has_counted(was.tally, result.is_right)
  }

  claim if succeeds {
    kind_rating = (old @kinds).of(result.item.kind)
    @pupils[name].skills.has_recorded(
      was.skills, result.item.kind, result.is_right, was.rating, kind_rating,
    )
  }

  // **Practice trades no points,** even if its assignment has been removed.
  claim if succeeds and was.purpose is not :ordinary {
    result.change == 0
      and identical(@kinds, old @kinds)
      and @pupils[name].rating == was.rating
      and @pupils[name].tally == was.tally
  }

  // **Only ordinary answers move the step.**
  claim if succeeds {
    if was.purpose is :ordinary {
      @pupils[name].step.has_recorded(was.step, result.is_right)
    } else {
      @pupils[name].step == was.step
    }
  }

  // **Exact progress.** The answer counts toward the assignment that its item was served for.
  claim if succeeds {
    if was.purpose is :assigned {
      @pupils[name].assignments.has_recorded(was.assignments, result.item.kind, result.is_right)
    } else {
      identical(@pupils[name].assignments, was.assignments)
    }
  }

  edit pupil = @pupils.get(name) else fail Refusal.missing
  pupil.answer(edit @kinds, number, given)
}

pub fn School.reset(edit self, name: Name) {
  claim succeeds == (old @pupils).has(name)
  claim if succeeds { @pupils[name].is_fresh() } else { identical(self, old self) }
  claim @keeps_others(old self, name)

  edit pupil = @pupils.get(name) else fail Refusal.missing
  pupil.reset()
}

// Nothing undoes a refused command, so every pupil is checked before any is changed.
pub fn School.assign(edit self, names: Set<Name>, kind: Kind, count: Count) {
  spec are_enrolled = every name in names { (old @pupils).has(name) }
  claim if not are_enrolled {
    fails Refusal.missing
  } else if any name in names { (old @pupils)[name].assignments.has_unfinished(kind) } {
    fails Refusal.exists
  } else {
    succeeds
  }

  // **All or none.**
  claim if succeeds {
    every name in names { @pupils[name].was_assigned((old @pupils)[name], kind, count) }
  } else {
    identical(self, old self)
  }

  claim every other: Name {
    names.has(other) or identical(@pupils.get(other), (old @pupils).get(other))
  }

  if not names.all(name => @pupils.has(name)) { fail Refusal.missing }
  if names.any(name => @pupils[name].assignments.has_unfinished(kind)) { fail Refusal.exists }
  for name in names {
    invariant every other: Name {
      if names.has(other) and not _rest.has(other) {
        @pupils.get(other) is some(pupil) and pupil.was_assigned((old @pupils)[other], kind, count)
      } else {
        identical(@pupils.get(other), (old @pupils).get(other))
      }
    }

    @pupils[name].assign(kind, count)
  }
}

pub fn School.unassign(edit self, name: Name, kind: Kind) {
  claim succeeds == ((old @pupils).get(name) is some(pupil) and pupil.assignments.by_kind.has(kind))
  claim if succeeds {
    @pupils[name].was_unassigned((old @pupils)[name], kind)
  } else {
    identical(self, old self)
  }

  claim @keeps_others(old self, name)

  edit pupil = @pupils.get(name) else fail Refusal.missing
  pupil.unassign(kind)
}

pub fn School.stop(edit self, reading: Reading) {
  claim identical(@pupils, old @pupils)

  // The clock moves as it would for a request, or not at all.
  claim @clock == (old @clock).advanced(reading) or @clock.now == old @clock.now

  @clock.stop(reading)
}
