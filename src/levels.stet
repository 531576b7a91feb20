// Which types of item suit a pupil. Their step says which may, and ratings choose among those.
must only panic explicitly

import bytes { Bytes }
import ./items { Kind }
import ./ratings { KindRatings, Rating }

// A pupil with this lead over a type gets about three of its items in four right.
const ideal_lead = 200

// How much further from the ideal than the best type another may be, and still suit.
const tolerance = 150

// This many right answers in a row move a step up.
const full_streak = 3

pub type Streak = Int where 0 <= it < full_streak

// Where a pupil has got to in the order of the types. Only their own answers move it, whereas any
// pupil's can move the types' ratings.
pub type Step { pub readonly kind: Kind = :subtract_to_20, pub readonly streak: Streak = 0 }

pub Step is Bytes

pub fn Step.new() -> Step { Step {} }

// The step of a pupil who was saved before there were steps.
pub fn Step.closest(rating: Rating, kinds: KindRatings) -> Step {
  claim result.streak == 0 and every other in Kind.all {
    gap = distance(other, rating, kinds) - distance(result.kind, rating, kinds)
    gap > 0 or (gap == 0 and Int(result.kind) <= Int(other))
  }

  kind = Kind.all.min_by(kind => misfit(rating, kinds.of(kind))) else panic("there are types")
  Step { kind }
}

// An ordinary answer has moved the step, or counted toward that.
pub spec fn Step.has_recorded(self, earlier: Step, is_right: Bool) -> Bool {
  if not is_right {
    Int(@kind) == max(Int(earlier.kind) - 1, 0) and @streak == 0
  } else if earlier.streak == 2 {
    Int(@kind) == min(Int(earlier.kind) + 1, 15) and @streak == 0
  } else {
    @kind == earlier.kind and @streak == earlier.streak + 1
  }
}

pub fn Step.record(edit self, is_right: Bool) {
  claim @has_recorded(old self, is_right)

  if is_right and @streak + 1 < full_streak {
    @streak += 1
  } else {
    @streak = 0
    if Kind.all.get(Int(@kind) + (if is_right { 1 } else { -1 })) is some(next) { @kind = next }
  }
}

// Returns the types that suit a pupil with this step and rating. There's always one, however far
// off the ratings are.
pub fn suitable_kinds(step_kind: Kind, rating: Rating, kinds: KindRatings) -> List<Kind> {
  claim result.size > 0
  claim every kind: Kind { result.has(kind) == suits(kind, step_kind, rating, kinds) }

  near = Kind.all.filter(kind => (Int(kind) - Int(step_kind)).abs() <= 1)
  best =
    near.map(kind => misfit(rating, kinds.of(kind))).min() else panic("the step is near itself")
  prove every kind: Kind { near.has(kind) == is_near(kind, step_kind) }
  prove every kind: Kind {
    if suits(kind, step_kind, rating, kinds) { distance(kind, rating, kinds) <= best + 150 }
  }

  near.filter(kind => misfit(rating, kinds.of(kind)) <= best + tolerance)
}

fn misfit(rating: Rating, kind_rating: Rating) -> Int { (rating - ideal_lead - kind_rating).abs() }

pub spec fn suits(kind: Kind, step_kind: Kind, rating: Int, kinds: KindRatings) -> Bool {
  is_near(kind, step_kind) and every other in Kind.all {
    not is_near(other, step_kind)
      or distance(kind, rating, kinds) <= distance(other, rating, kinds) + 150
  }
}

spec fn is_near(kind: Kind, step_kind: Kind) -> Bool {
  Int(step_kind) - 1 <= Int(kind) <= Int(step_kind) + 1
}

spec fn distance(kind: Kind, rating: Int, kinds: KindRatings) -> Int {
  (rating - 200 - kinds.of(kind)).abs()
}
