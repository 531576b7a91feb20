// What the school keeps about one pupil.
must only panic explicitly

import bytes { Bytes }
import random
import ./history { History }
import ./items { Item }
import ./levels
import ./ratings { KindRatings, Rating }
import ./refusal { Refusal }

// A pupil's items are numbered from 1, so that an answer can say which one it's for.
pub data Served { number: Int, item: Item }

pub type Pupil {
  pub readonly rating: Rating = ratings.first_pupil_rating,
  pub readonly history: History = History.new(),
  pub readonly served_count: Size = 0,
  pub readonly open_item: Item? = none,  // The last item that was served, until it's answered.
}

pub Pupil is Bytes

pub fn Pupil.new() -> Pupil { Pupil {} }

// Serves a new item. If the last one is still open it's dropped, since to send it again would be a
// repeat.
pub fn Pupil.serve(edit self, kinds: KindRatings, now: Moment, seed: Int) -> Served {
  var rng = random.new(seed), candidates = levels.suitable_kinds(@rating, kinds)
  rng.shuffle(edit candidates)
  for kind in candidates {
    item = @history.serve(kind, now, edit rng) else continue
    @served_count += 1
    @open_item = item
    return Served { number: @served_count, item }
  }

  fail Refusal.wait
}
