// How a pupil does in each type that they've answered. Only teachers' reports read these ratings,
// and they take no points from the types.
must only panic explicitly

import bytes { Bytes }
import ./items { Kind }
import ./ratings { KindRatings, Rating, Tally }

const max_weakest = 3

pub data Skill { rating: Rating, tally: Tally = Tally {} }

pub type Skills { pub readonly by_kind: Map<Kind, Skill> = Map() }

pub Skills is Bytes

pub fn Skills.new() -> Skills { Skills {} }

// One answer has moved the skill in its type, and no other.
pub spec fn Skills.has_recorded(
  self,
  earlier: Skills,
  kind: Kind,
  is_right: Bool,
  overall: Rating,
  kind_rating: Rating,
) -> Bool {
  was = earlier.by_kind.get(kind) else Skill { rating: overall, tally: Tally {} }
  @by_kind.get(kind) is some(skill)
    and skill.rating
      == was.rating + ratings.points(was.rating, kind_rating, is_right, was.tally.stake())
    and skill.tally.has_counted(was.tally, is_right)
    and every other: Kind {
      other == kind or @by_kind.get(other) == earlier.by_kind.get(other)
    }
}

// Takes the ratings from before the answer. A first skill in a type starts at the overall rating.
pub fn Skills.record(edit self, kind: Kind, is_right: Bool, overall: Rating, kind_rating: Rating) {
  claim @has_recorded(old self, kind, is_right, overall, kind_rating)

  edit skill = @by_kind.get_or_insert(kind, Skill { rating: overall })
  skill.rating += ratings.points(skill.rating, kind_rating, is_right, skill.tally.stake())
  skill.tally.count(is_right)
}

// The types that have been answered, in the order of `Kind`.
pub fn Skills.kinds(self) -> List<Kind> { Kind.all.filter(kind => @by_kind.has(kind)) }

// The types that the pupil is least likely to get right, among those that they've got wrong. That
// goes by their lead over the type, since an easy type that they've left behind keeps a low rating.
pub fn Skills.weakest(self, kinds: KindRatings) -> List<Kind> {
  var leads = List<(Int, Kind)>()
  for kind, skill in @by_kind {
    if skill.tally.wrong > 0 { leads.push((skill.rating - kinds.of(kind), kind)) }
  }

  leads
    .sorted_by(((lead, kind)) => (lead, Int(kind)))
    .first_items(max_weakest)
    .map(((_, kind)) => kind)
}
