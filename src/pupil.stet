// What the school keeps about one pupil.
must only panic explicitly

import bytes { Bytes }
import random
import ./assignments { Assignments, Count }
import ./history { History }
import ./items { Item, Kind }
import ./levels { Step }
import ./ratings { KindRatings, Rating, Tally }
import ./refusal { Refusal }
import ./skills { Skills }

// A pupil's items are numbered from 1, so that an answer can say which one it's for.
pub data Served { number: Int, item: Item }

// The result of an answer. `change` is the pupil's, and `rating` is their new one.
pub data Mark { item: Item, is_right: Bool, change: Int, rating: Rating }

// Why an item was served, which decides what its answer changes.
pub type Purpose =
  | ordinary   // It suits the pupil's level, trades points and moves their step.
  | assigned   // It counts toward the pupil's assignment in its type.
  | withdrawn  // Its assignment has been removed. It trades no points, and counts toward nothing.

pub type Pupil {
  pub readonly rating: Rating = ratings.first_pupil_rating,
  pub readonly tally: Tally = Tally {},
  pub readonly skills: Skills = Skills.new(),
  pub readonly history: History = History.new(),
  pub readonly served_count: Size = 0,
  pub readonly open_item: Item? = none,  // The last item that was served, until it's answered.
  pub readonly assignments: Assignments = Assignments.new(),
  pub readonly purpose: Purpose = :ordinary,  // The open item's, if there is one.
  pub readonly step: Step = Step.new(),
}
  // So an answer can't count toward an assignment that's finished, or that was set after its item.
  claim if @open_item is some(item) and @purpose is :assigned {
    @assignments.has_unfinished(item.kind)
  }

pub Pupil is Bytes

pub fn Pupil.new() -> Pupil { Pupil {} }

// A pupil who starts again, with no ratings or assignments. Their history stays, so that no item
// comes back early, and so does the count, so that a late answer can't be taken for a new item's.
pub fn Pupil.afresh(take history: History, served_count: Size) -> Pupil {
  Pupil { history, served_count }
}

// Use this on a pupil who was read back, so that their next item doesn't double their history's
// memory. `History.regrown` says why it would.
pub fn Pupil.regrown(self) -> Pupil { Pupil { ..self, history: @history.regrown() } }

// Gives a step to a pupil who was saved before there were steps.
pub fn Pupil.placed(take self, kinds: KindRatings) -> Pupil {
  Pupil { ..self, step: Step.closest(@rating, kinds) }
}

// The pupil has the first rating and step, no answers, no assignments and no open item.
pub spec fn Pupil.is_fresh(self) -> Bool {
  @rating == 2000
    and @step.kind is :subtract_to_20
    and @step.streak == 0
    and @tally.right + @tally.wrong == 0
    and @skills.by_kind.is_empty()
    and @assignments.by_kind.is_empty()
    and @open_item is none
}

// An answer to the open item would count toward the assignment in this type.
pub spec fn Pupil.is_working_on(self, kind: Kind) -> Bool {
  @purpose is :assigned and @open_item is some(item) and item.kind == kind
}

pub spec fn Pupil.has_work_free(self, kind: Kind, now: Moment) -> Bool {
  @assignments.has_unfinished(kind) and not @history.has_none_free(kind, now)
}

// An assigned item is from the oldest unfinished assignment that has one free. An ordinary item
// suits the pupil, and only comes when no assignment has one free.
pub spec fn Pupil.is_due(
  self,
  kind: Kind,
  purpose: Purpose,
  kinds: KindRatings,
  now: Moment,
) -> Bool {
  match purpose {
    :assigned => @assignments.has_unfinished(kind) and every other: Kind {
      not (@assignments.is_older(other, kind) and @has_work_free(other, now))
    }
    :ordinary => levels.suits(kind, @step.kind, @rating, kinds)
      and every other: Kind { not @has_work_free(other, now) }
    :withdrawn => false
  }
}

// The pupil has a new assignment, which their open item isn't part of. Nothing else has changed.
pub spec fn Pupil.was_assigned(self, earlier: Pupil, kind: Kind, count: Int) -> Bool {
  @assignments.has_added(earlier.assignments, kind, count)
    and not @is_working_on(kind)
    and @purpose == earlier.purpose
    and @keeps_items_ratings_and_step(earlier)
}

// The assignment is gone, and an open item that was served for it is withdrawn.
pub spec fn Pupil.was_unassigned(self, earlier: Pupil, kind: Kind) -> Bool {
  not @assignments.by_kind.has(kind)
    and @assignments.keeps_others(earlier.assignments, kind)
    and @purpose == (if earlier.is_working_on(kind) { :withdrawn } else { earlier.purpose })
    and @keeps_items_ratings_and_step(earlier)
}

spec fn Pupil.keeps_items_ratings_and_step(self, earlier: Pupil) -> Bool {
  @open_item == earlier.open_item
    and @served_count == earlier.served_count
    and identical(@history, earlier.history)
    and @rating == earlier.rating
    and @step == earlier.step
    and @tally == earlier.tally
    and identical(@skills, earlier.skills)
}

pub spec fn Pupil.has_to_wait(self, kinds: KindRatings, now: Moment) -> Bool {
  every kind: Kind {
    not (levels.suits(kind, @step.kind, @rating, kinds) or @assignments.has_unfinished(kind))
      or @history.has_none_free(kind, now)
  }
}

// Serves a new item. If the last one is still open it's dropped, since to send it again would be a
// repeat.
pub fn Pupil.serve(edit self, kinds: KindRatings, now: Moment, seed: Int) -> Served {
  claim if succeeds {
    not (old @history).is_cooling(result.item.question, now)
      and @history.cooling_until.get(result.item.question)
        == now + history.promised_window(result.item.kind)
      and (old self).is_due(result.item.kind, @purpose, kinds, now)
      and @open_item == result.item
      and result.number == @served_count
      and @served_count == old @served_count + 1
  }

  claim if fails { (old self).has_to_wait(kinds, now) }
  claim @history.remembers(old @history, now)
  claim @rating == old @rating and @tally == old @tally and identical(@skills, old @skills)
  claim identical(@assignments, old @assignments) and @step == old @step
  claim if fails {
    @open_item == old @open_item and @purpose == old @purpose and @served_count == old @served_count
  }

  (item, purpose) = choose_item(
    edit @history,
    @assignments.unfinished_kinds(),
    @step.kind,
    @rating,
    kinds,
    now,
    seed,
  ) else fail Refusal.wait
  @served_count += 1
  @open_item = item
  @purpose = purpose
  Served { number: @served_count, item }
}

// Tries the assigned types in turn, and then those that suit the pupil, in a random order. It isn't
// given the whole pupil, so that the choice can't depend on what's only for teachers.
fn choose_item(
  edit history: History,
  assigned: [Kind],
  step_kind: Kind,
  rating: Rating,
  kinds: KindRatings,
  now: Moment,
  seed: Int,
) -> (Item, Purpose)? {
  claim history.remembers(old history, now)
  claim if result is some((item, purpose)) {
    history.has_served(old history, item, now) and match purpose {
      :assigned => (old history).is_first_free(item.kind, assigned, now)
      :ordinary => levels.suits(item.kind, step_kind, rating, kinds)
      :withdrawn => false
    }
  }

  claim if result is not some((_, :assigned)) {
    every kind in assigned { (old history).has_none_free(kind, now) }
  }

  claim if result is none {
    every kind: Kind {
      not levels.suits(kind, step_kind, rating, kinds) or (old history).has_none_free(kind, now)
    }
  }

  var rng = random.new(seed)
  if serve_first(edit history, assigned, now, edit rng) is some(item) { return (item, :assigned) }

  var suitable = levels.suitable_kinds(step_kind, rating, kinds)
  rng.shuffle(edit suitable)
  (try serve_first(edit history, suitable, now, edit rng), :ordinary)
}

// Serves from the first of these types that has a free item.
fn serve_first(
  edit history: History,
  candidates: [Kind],
  now: Moment,
  edit rng: random.Rng,
) -> Item? {
  claim history.remembers(old history, now)
  claim if result is some(item) {
    history.has_served(old history, item, now)
      and (old history).is_first_free(item.kind, candidates, now)
  }

  claim if result is none {
    every kind in candidates { (old history).has_none_free(kind, now) } and every other: Kind {
      history.has_none_free(other, now) == (old history).has_none_free(other, now)
    }
  }

  for at, kind in candidates {
    invariant every tried in candidates[..at] { (old history).has_none_free(tried, now) }
    invariant every other: Kind {
      history.has_none_free(other, now) == (old history).has_none_free(other, now)
    }

    if history.serve(kind, now, edit rng) is some(item) { return item }
  }

  none
}

// Marks an answer to the open item. Only an ordinary item trades points and moves the step, since
// drilling weak pupils would drag down their level and make the type look hard for everyone.
pub fn Pupil.answer(edit self, edit kinds: KindRatings, number: Int, given: Int) -> Mark {
  item = @open_item else fail Refusal.stale
  if number != @served_count { fail Refusal.stale }

  is_right = given == item.answer
  @skills.record(item.kind, is_right, @rating, kinds.of(item.kind))
  var change = 0
  match @purpose {
    :ordinary => {
      change = kinds.trade(item.kind, edit @rating, is_right, @tally.stake())
      @tally.count(is_right)
      @step.record(is_right)
    }
    :assigned => @assignments.record(item.kind, is_right)
    :withdrawn => {}
  }

  @open_item = none
  Mark { item, is_right, change, rating: @rating }
}

pub fn Pupil.assign(edit self, kind: Kind, count: Count) {
  proved require not @assignments.has_unfinished(kind)
  claim @was_assigned(old self, kind, count)

  @assignments.add(kind, count)
}

pub fn Pupil.unassign(edit self, kind: Kind) {
  if not @assignments.by_kind.has(kind) { fail Refusal.missing }
  @assignments.remove(kind)
  if @purpose is :assigned and @open_item?.kind == kind { @purpose = :withdrawn }
}

pub fn Pupil.reset(edit self) { self = Pupil.afresh(@history, @served_count) }
