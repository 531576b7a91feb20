# Notes

## Rules that must always hold
1. No pupil is served the same item again within its type's cooldown window, even if they're removed
   and enrolled again. A stop counts toward a window as the rule on dates below says.
2. After each answer, the pupil's rating change and the item type's change are whole numbers that
   add to zero.
3. Every item's answer is correct, and is within its type's bounds.
4. A rating never leaves its range.
5. An item is marked at most once, and a right answer never costs a pupil points.
6. Whatever the server has confirmed, be it an item served, a rating, or an assignment and its
   progress, survives a restart.
7. Only a teacher can see a report, reset or remove a pupil, or set or remove an assignment.
8. An assignment's right and wrong are exactly the marked answers to items served for it, and
   together never exceed its count.
9. An answer to an assigned item changes no overall rating and no type's rating.
10. Removing a pupil changes no other pupil and no type's rating.
11. Once a removal is confirmed, that pupil is in no report until they're enrolled again, even after
    a restart.
12. With the memory that README.md gives, a school within the limits keeps serving, and is saved at
    shutdown. Removed pupils have no limit, and this covers as many as README.md has measured.
13. An ordinary item is never served more than one type from the pupil's step, whatever the ratings
    are.
14. Only a pupil's own ordinary answers, reset or removal change their step.

Rules 1, 6 and 11 need the data folder to be whole. README.md says what a log that's cut short does.

## Other rules
**Ratings**
- A pupil's overall rating helps to choose their ordinary items, and trades points with the types.
  Their rating in a type is only for reports. It starts at their overall rating when they first
  answer that type, and then moves by the same formula, without taking points from the type.
- The types start at 1500 to 3000, 100 apart. Since points are only traded, a rating places a pupil
  within this school, and a whole school that improves shows as types whose ratings fall.
- An answer moves at most 96 points at first. That stake falls by one with each answer, down to 24.
  The chance of a right answer is rounded to a thousandth, and the change to a point. If a change
  would take the pupil or the type out of range, both changes are cut short.
- The weakest types are those in which the pupil's rating has the least lead over the type's, among
  those that they've got wrong at least once. A tie goes to the type that `TYPES` lists first.

**Windows**
- Items are the same if they read the same, so `3 + 4` and `4 + 3` differ.
- A window starts when the item is served, whether or not it's answered. `NEXT` drops an unanswered
  item at no cost, but after `ERR wait` that item is still open.
- The machine's date only says how long a stop lasted. So neither a change of date nor the machine's
  sleeping ends a window while the server runs. A stop counts for as long as the date moved from the
  shutdown, or after a crash from the last `NEXT`, to the next start. A wrong date upsets that:
  - If it's set forward during a stop, or between the last item and a crash, windows end early.
  - While it's behind the server's own clock, stops don't count. So after one lesson on a date
    that's a year ahead, only running time counts for over a year.
  - If it's behind at a start, and is put right during a run that serves no item, the correction is
    taken off the time since the last item. A shorter stop than that isn't counted at all.

**Starting afresh**
- A reset, or a removal and return, also clears the pupil's counts of answers. The windows that
  carry on still count toward their 1,000 items, even if the name has gone to a different child.
  While they're removed, every request but `ENROLL` treats the name as one that was never enrolled.
- A removed pupil's name and last item number are kept for good, unless they never had an item.
  Their windows are dropped together, at a removal of anyone, but only if all of them had ended by
  the last `NEXT` or shutdown that moved the server's clock. A removal doesn't move it.

**Assignments**
- An assignment is finished once its count of answers are marked, right or wrong, and then stays
  listed. A pupil has at most one in each type, so `ASSIGN` replaces a finished one.
- Assigned and ordinary items share a pupil's windows, item numbers and limit of 1,000 items.
- An answer to an assigned item leaves the pupil's overall stake alone. If its assignment has been
  removed, it's still marked as an assigned item, so it doesn't move the step either.

**Connections and memory**
- A malformed request gets `ERR bad` even from a tablet that would be denied it.
- Tablets are trusted to name the pupil, so a signed-in tablet can act for any of them. It can learn
  and lower their rating, do their assignments, or use up their 1,000 items.
- No connections are kept for teachers, so tablets that fill the server shut them out. With a hard
  limit of 1,024 open files, it holds 448 connections.
- A connection is closed after 10 seconds of silence before it signs in, or an hour after. It's
  also closed if one line takes 30 seconds to arrive. A line with no end is never run.
- Once the school takes 70% of the limit on memory, every change gets `ERR down`, even `REMOVE`, and
  that doesn't mend by itself. Reports still work, but `PUPILS` and the whole school's `ASSIGNMENTS`
  get `ERR down` if there's no room for the listing, beside any others that are still being sent.
