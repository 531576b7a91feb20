# Notes

## Open questions
- **Can the date be trusted while the server is stopped?** Only the date can say how long a stop
  lasted, and it's believed. So setting it forward during a stop, or between the last item and a
  crash, ends windows early, against rule 1. Not counting stops would close that gap, but a night
  with the server off would then end no window.
- **Should stops count while the date is behind the server's own clock?** They don't, because such a
  date may be put right during the stop. So after one lesson on a date that's a year ahead, only
  running time counts for over a year, and a server that's off at night has windows of several days.
  Counting them would instead end every window early, once, when a past date is put right.
- **Does a pupil have one rating or several?** SPEC.md speaks of both. A pupil has one overall
  rating, which chooses their items and trades points with the item types. They also have a rating
  in each type that they've answered, which is only for the teacher's reports.
- **Who says which pupil is at a tablet?** The tablet does. Tablets and teachers sign in with
  tokens, but pupils have no passwords, so a signed-in tablet can act for any enrolled pupil. It
  can learn and lower their rating, or use up their 1,000 items, after which they wait for a day
  even if they're reset. A password for each pupil would stop that.
- **Should connections be kept for teachers?** None are, so tablets that fill the server shut
  teachers out. With a hard limit of 1,024 open files, it holds 448 connections.
- **What should happen when memory is short?** Every change gets `ERR down`, and reports still work.
  It doesn't mend by itself, since only a pupil's own `NEXT` frees their ended windows. So the
  machine needs the memory that README.md gives, or else the quota of 1,000 items has to be smaller.
- **Should a pupil who has left be erased?** SPEC.md doesn't ask for it, so nobody is ever removed.
  They stay in `PUPILS` and count toward the 10,000, and so does a mistyped name.

## Rules that must always hold
1. No pupil is served the same item again within its type's cooldown window.
2. After each answer, the pupil's rating change and the item type's change are whole numbers that
   add to zero.
3. Every item's answer is correct, and is within its type's bounds.
4. A rating never leaves its range.
5. An item is marked at most once, and a right answer never costs a pupil points.
6. Whatever the server has confirmed, be it an item served or a rating, survives a restart.
7. Only a teacher can see a report or reset a pupil.

## Other rules
- Ratings run from 0 to 4000. A pupil starts at 2000, and the types at 1500 to 3000, 100 apart.
- An answer moves at most 96 points at first. That falls by one with each answer, down to 24. The
  chance of a right answer is rounded to a thousandth, and the change to a point.
- If a change would take the pupil or the type out of range, both changes are cut short.
- Since points are only traded, a rating places a pupil within this school. A whole school that
  improves shows as types whose ratings fall.
- The ideal type is rated 200 below the pupil, who then gets about three items in four right. A type
  suits if it's at most 150 further from that than the closest type is. One is picked at random.
- When every item that suits a pupil is cooling down, they wait, and aren't given an unsuitable one.
- Items are the same if they read the same, so `3 + 4` and `4 + 3` differ.
- A window starts when the item is served, whether or not it's answered. `NEXT` drops an unanswered
  item at no cost, and never sends it again within its window. After `ERR wait` it's still open.
- A change of the machine's date while the server runs ends no window, and nor does time for which
  the machine sleeps. A stop counts for as long as the date moved between the shutdown and the next
  start. After a crash, it's timed from the last `NEXT`.
- A pupil's rating in a type starts at their overall rating when they first answer it, and then
  moves by the same formula, without taking points from the type.
- The weakest types are those in which the pupil's rating has the least lead over the type's, among
  those that they've got wrong at least once. A tie goes to the type that `TYPES` lists first.
- A reset clears the pupil's ratings, counts of answers and open item. It keeps their cooldown
  windows and item numbers, and gives no points back to the types.
- A school holds 10,000 pupils. A pupil who has 1,000 items cooling down waits until one is free.
- A connection is closed after 10 seconds of silence before it signs in, or an hour after. It's
  also closed if one line takes 30 seconds to arrive. A line with no end is never run.
- The server won't start if a tablet's token is also a teacher's.
