// Which types of item suit a pupil.
must only panic explicitly

import ./items { Kind }
import ./ratings { KindRatings, Rating }

// A pupil with this lead over a type gets about three of its items in four right.
const ideal_lead = 200

// How much further from the ideal than the best type another may be, and still suit.
const tolerance = 150

// Returns the types that suit a pupil. There's always one, even for a pupil far beyond them all.
pub fn suitable_kinds(pupil: Rating, kinds: KindRatings) -> List<Kind> {
  claim result.size > 0
  claim every kind: Kind { result.has(kind) == suits(kind, pupil, kinds) }

  best = Kind.all.map(kind => misfit(pupil, kinds.of(kind))).min() else panic("there are types")
  Kind.all.filter(kind => misfit(pupil, kinds.of(kind)) <= best + tolerance)
}

fn misfit(pupil: Rating, kind: Rating) -> Int { (pupil - ideal_lead - kind).abs() }

pub spec fn suits(kind: Kind, pupil: Int, kinds: KindRatings) -> Bool {
  every other in Kind.all {
    (pupil - 200 - kinds.of(kind)).abs() <= (pupil - 200 - kinds.of(other)).abs() + 150
  }
}
