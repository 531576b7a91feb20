// Elo ratings. An answer is a game between a pupil and a type of item.
must only panic explicitly

import bytes { Bytes }
import ./items { Kind }

const max_rating = 4000

pub type Rating = Int where 0 <= it <= max_rating

// This is in the middle of the range, to leave room on both sides. Nothing holds ratings near it,
// and the types' can drift a long way as pupils improve, come and go.
pub const first_pupil_rating: Rating = 2000

// A first guess at a type's difficulty, which answers then correct.
fn first_kind_rating(kind: Kind) -> Rating { 1500 + 100 * Int(kind) }

// The most points that one answer can move, which Elo calls K.
pub type Stake = Int where 1 <= it <= 100

// The answers that a rating is based on.
pub data Tally { right: Size = 0, wrong: Size = 0 }

pub spec fn Tally.has_counted(self, earlier: Tally, is_right: Bool) -> Bool {
  @right == earlier.right + (if is_right { 1 } else { 0 })
    and @wrong == earlier.wrong + (if is_right { 0 } else { 1 })
}

pub fn Tally.count(edit self, is_right: Bool) {
  if is_right { @right += 1 } else { @wrong += 1 }
}

// The first answers count for more, so that a pupil soon reaches their level.
pub fn Tally.stake(self) -> Stake { max(96 - @right - @wrong, 24) }

type PerMille = Int where 0 <= it <= 1000

// The favorite's chance of winning, for each size of lead. It's worked out when the program is
// built, so that ratings need only whole numbers as it runs.
const favorite_chances: List<PerMille> =
  List.filled_by(max_rating + 1, lead => elo_curve(lead) else panic("a chance is between 0 and 1"))

fn elo_curve(lead: Int) -> PerMille? {
  chance = 1.0 / (1.0 + F64(10).pow(F64(lead) / -400.0))
  PerMille.of(try (chance * 1000.0).round().to_int())
}

fn chance_of_right(pupil: Rating, kind: Rating) -> PerMille {
  if pupil >= kind { favorite_chances[pupil - kind] } else { 1000 - favorite_chances[kind - pupil] }
}

// The points that an answer wins or loses for the pupil, short of taking them out of range.
pub fn points(pupil: Rating, kind: Rating, is_right: Bool, stake: Stake) -> Int {
  claim if is_right { 0 <= result <= stake } else { -stake <= result <= 0 }
  claim 0 <= pupil + result <= max_rating

  chance = chance_of_right(pupil, kind)
  if is_right {
    min(share(stake, 1000 - chance), max_rating - pupil)
  } else {
    -min(share(stake, chance), pupil)
  }
}

// Rounds to the nearest point.
fn share(stake: Stake, part: PerMille) -> Int { (stake * part + 500) / 1000 }

// Elo's points, cut short only as far as it takes to keep the type in range too.
pub spec fn traded_points(pupil: Rating, kind: Rating, is_right: Bool, stake: Stake) -> Int {
  full = points(pupil, kind, is_right, stake)
  if is_right { min(full, kind) } else { max(full, kind - 4000) }
}

// Moves points between a pupil and a type, and returns the pupil's change. Near the end of either
// one's range, both changes are cut short, so that they still add to zero.
fn trade(edit pupil: Rating, edit kind: Rating, is_right: Bool, stake: Stake) -> Int {
  claim pupil == old pupil + result and kind == old kind - result
  claim result == traded_points(old pupil, old kind, is_right, stake)
  claim if is_right { 0 <= result <= stake } else { -stake <= result <= 0 }

  change = points(pupil, kind, is_right, stake).clamp(kind - max_rating, kind)
  pupil += change
  kind -= change
  change
}

// Every type's rating. A type is only stored once it has been answered.
pub type KindRatings { answered: Map<Kind, Rating> = Map() }

pub KindRatings is Bytes

pub fn KindRatings.new() -> KindRatings { KindRatings {} }

pub fn KindRatings.of(self, kind: Kind) -> Rating {
  @answered.get(kind) else first_kind_rating(kind)
}

// Returns the pupil's change.
pub fn KindRatings.trade(
  edit self,
  kind: Kind,
  edit pupil: Rating,
  is_right: Bool,
  stake: Stake,
) -> Int {
  claim pupil == old pupil + result and @of(kind) == old @of(kind) - result
  claim every other: Kind { other == kind or @of(other) == (old self).of(other) }

  edit rating = @answered.get_or_insert(kind, first_kind_rating(kind))
  trade(edit pupil, edit rating, is_right, stake)
}
