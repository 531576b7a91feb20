// What the school keeps about one pupil.
must only panic explicitly

import bytes { Bytes }
import random
import ./assignments { Assignments, Count }
import ./history { History }
import ./items { Item, Kind }
import ./levels
import ./ratings { KindRatings, Rating, Tally }
import ./refusal { Refusal }
import ./skills { Skills }

// A pupil's items are numbered from 1, so that an answer can say which one it's for.
pub data Served { number: Int, item: Item }

// The result of an answer. `change` is the pupil's, and `rating` is their new one.
pub data Mark { item: Item, is_right: Bool, change: Int, rating: Rating }

pub type Pupil {
  pub readonly rating: Rating = ratings.first_pupil_rating,
  pub readonly tally: Tally = Tally {},
  pub readonly skills: Skills = Skills.new(),
  pub readonly history: History = History.new(),
  pub readonly served_count: Size = 0,
  pub readonly open_item: Item? = none,  // The last item that was served, until it's answered.
  pub readonly assignments: Assignments = Assignments.new(),
}

pub Pupil is Bytes

pub fn Pupil.new() -> Pupil { Pupil {} }

// The pupil has the first rating, no answers and no open item.
pub spec fn Pupil.is_fresh(self) -> Bool {
  @rating == 2000
    and @tally.right + @tally.wrong == 0
    and @skills.by_kind.is_empty()
    and @open_item is none
}

pub spec fn Pupil.has_to_wait(self, kinds: KindRatings, now: Moment) -> Bool {
  every kind: Kind {
    not levels.suits(kind, @rating, kinds) or @history.has_none_free(kind, now)
  }
}

// Serves a new item. If the last one is still open it's dropped, since to send it again would be a
// repeat.
pub fn Pupil.serve(edit self, kinds: KindRatings, now: Moment, seed: Int) -> Served {
  claim if succeeds {
    not (old @history).is_cooling(result.item.question, now)
      and @history.cooling_until.get(result.item.question)
        == now + history.promised_window(result.item.kind)
      and levels.suits(result.item.kind, @rating, kinds)
      and @open_item == result.item
      and result.number == @served_count
      and @served_count == old @served_count + 1
  }

  claim if fails { (old self).has_to_wait(kinds, now) }
  claim @history.remembers(old @history, now)
  claim @rating == old @rating and @tally == old @tally and identical(@skills, old @skills)
  claim if fails {
    @open_item == old @open_item and @served_count == old @served_count
  }

  item = serve_suitable(edit @history, @rating, kinds, now, seed) else fail Refusal.wait
  @served_count += 1
  @open_item = item
  Served { number: @served_count, item }
}

// Tries the types that suit a rating, in a random order. It isn't given the whole pupil, so that
// the choice can't depend on what's only for teachers.
fn serve_suitable(
  edit served: History,
  rating: Rating,
  kinds: KindRatings,
  now: Moment,
  seed: Int,
) -> Item? {
  var rng = random.new(seed), candidates = levels.suitable_kinds(rating, kinds)
  rng.shuffle(edit candidates)
  for at, kind in candidates {
    invariant every tried in candidates[..at] { (old served).has_none_free(tried, now) }
    invariant every other: Kind {
      served.has_none_free(other, now) == (old served).has_none_free(other, now)
    }

    if served.serve(kind, now, edit rng) is some(item) { return item }
  }

  none
}

// Marks an answer to the open item, and trades points with its type.
pub fn Pupil.answer(edit self, edit kinds: KindRatings, number: Int, given: Int) -> Mark {
  item = @open_item else fail Refusal.stale
  if number != @served_count { fail Refusal.stale }

  is_right = given == item.answer
  @skills.record(item.kind, is_right, @rating, kinds.of(item.kind))
  change = kinds.trade(item.kind, edit @rating, is_right, @tally.stake())
  @tally.count(is_right)
  @open_item = none
  Mark { item, is_right, change, rating: @rating }
}

pub fn Pupil.assign(edit self, kind: Kind, count: Count) { @assignments.add(kind, count) }

pub fn Pupil.unassign(edit self, kind: Kind) {
  if not @assignments.by_kind.has(kind) { fail Refusal.missing }
  @assignments.remove(kind)
}

// Starts the pupil's ratings afresh, with no assignments. The history stays, so that no item comes
// back early, and so does the count, so that a late answer can't be taken for a new item's.
pub fn Pupil.reset(edit self) {
  self = Pupil { history: @history, served_count: @served_count, assignments: Assignments.new() }
}
