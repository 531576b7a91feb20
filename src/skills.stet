// How a pupil does in each type that they've answered. Only teachers' reports read these ratings,
// and they take no points from the types.
must only panic explicitly

import bytes { Bytes }
import ./items { Kind }
import ./ratings { KindRatings, Rating, Tally }

const max_weakest = 3

pub data Skill { rating: Rating, tally: Tally = Tally {} }

pub type Skills { pub readonly by_kind: Map<Kind, Skill> = Map() }

pub Skills is Bytes

pub fn Skills.new() -> Skills { Skills {} }

// One answer has moved the skill in its type, and no other.
pub spec fn Skills.has_recorded(
  self,
  earlier: Skills,
  kind: Kind,
  is_right: Bool,
  overall: Rating,
  kind_rating: Rating,
) -> Bool {
  was = earlier.by_kind.get(kind) else Skill { rating: overall, tally: Tally {} }
  @by_kind.get(kind) is some(skill)
    and skill.rating
      == was.rating + ratings.points(was.rating, kind_rating, is_right, was.tally.stake())
    and skill.tally.has_counted(was.tally, is_right)
    and every other: Kind {
      other == kind or @by_kind.get(other) == earlier.by_kind.get(other)
    }
}

// Takes the ratings from before the answer. A first skill in a type starts at the overall rating.
pub fn Skills.record(edit self, kind: Kind, is_right: Bool, overall: Rating, kind_rating: Rating) {
  claim @has_recorded(old self, kind, is_right, overall, kind_rating)

  edit skill = @by_kind.get_or_insert(kind, Skill { rating: overall })
  skill.rating += ratings.points(skill.rating, kind_rating, is_right, skill.tally.stake())
  skill.tally.count(is_right)
}

// The types that have been answered, in the order of `Kind`.
pub fn Skills.kinds(self) -> List<Kind> { Kind.all.filter(kind => @by_kind.has(kind)) }

// The types that the pupil is least likely to get right, among those that they've got wrong. That
// goes by their lead over the type, since an easy type that they've left behind keeps a low rating.
pub fn Skills.weakest(self, kinds: KindRatings) -> List<Kind> {
  claim result.size <= 3
  claim every kind in result { @has_got_wrong(kind) }
  claim every later in 0..result.size {
    every earlier in 0..later { @is_weaker(result[earlier], result[later], kinds) }
  }

  // A type that was got wrong is only left out for three that are weaker.
  claim every kind: Kind {
    if @has_got_wrong(kind) and not result.has(kind) {
      result.size == 3 and every listed in result { @is_weaker(listed, kind, kinds) }
    }
  }

  var leads = List<(Int, Kind)>()
  for kind, skill in @by_kind {
    invariant every entry in leads {
      @has_got_wrong(entry.1) and not _rest.has(entry.1) and entry.0 == @lead(entry.1, kinds)
    }

    invariant every j in 0..leads.size {
      every i in 0..j { leads[i].1 != leads[j].1 }
    }

    invariant every done: Kind {
      if @has_got_wrong(done) and not _rest.has(done) { leads.has((@lead(done, kinds), done)) }
    }

    if skill.tally.wrong > 0 { leads.push((skill.rating - kinds.of(kind), kind)) }
  }

  leads
    .sorted_by(((lead, kind)) => (lead, Int(kind)))
    .first_items(max_weakest)
    .map(((_, kind)) => kind)
}

pub spec fn Skills.has_got_wrong(self, kind: Kind) -> Bool {
  @by_kind.get(kind) is some(skill) and skill.tally.wrong > 0
}

// The pupil has less of a lead over `a` than over `b`, or the same lead and `a` is listed first.
pub spec fn Skills.is_weaker(self, a: Kind, b: Kind, kinds: KindRatings) -> Bool {
  @lead(a, kinds) < @lead(b, kinds) or (@lead(a, kinds) == @lead(b, kinds) and Int(a) < Int(b))
}

spec fn Skills.lead(self, kind: Kind, kinds: KindRatings) -> Int {
  skill = @by_kind.get(kind) else return 0
  skill.rating - kinds.of(kind)
}
