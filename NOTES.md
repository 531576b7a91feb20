# Notes

## Open questions
- **Should removed pupils have a limit?** They don't count toward the school's 10,000, yet their
  names and windows are kept, so no amount of memory covers every use of `REMOVE`. No limit is set.
  The memory that README.md gives holds the windows of 10,000 of them beside a full school, and
  rule 12 is taken to stop there.

## Rules that must always hold
1. No pupil is served the same item again within its type's cooldown window, even if they're removed
   and enrolled again. A stop counts toward a window for as long as the date says that it lasted.
2. After each answer, the pupil's rating change and the item type's change are whole numbers that
   add to zero.
3. Every item's answer is correct, and is within its type's bounds.
4. A rating never leaves its range.
5. An item is marked at most once, and a right answer never costs a pupil points.
6. Whatever the server has confirmed, be it an item served, a rating, or an assignment and its
   progress, survives a restart.
7. Only a teacher can see a report, reset or remove a pupil, or set or remove an assignment.
8. An assignment's right and wrong are exactly the marked answers to items served for it, and
   together never exceed its count.
9. An answer to an assigned item changes no overall rating and no type's rating.
10. Removing a pupil changes no other pupil and no type's rating.
11. Once a removal is confirmed, that pupil is in no report until they're enrolled again, even after
    a restart.
12. With the memory that README.md gives, a school within the limits keeps serving, and is saved at
    shutdown.
13. An ordinary item is never more than one type from the pupil's step, whatever the ratings are.
14. Only a pupil's own ordinary answers, reset or removal change their step.

## Other rules
- A pupil has one overall rating, which helps to choose their ordinary items and trades points with
  the types. They also have a rating in each type that they've answered, which is only for reports.
- Ratings run from 0 to 4000. A pupil starts at 2000, and the types at 1500 to 3000, 100 apart.
- An answer moves at most 96 points at first. That falls by one with each answer, down to 24. The
  chance of a right answer is rounded to a thousandth, and the change to a point.
- If a change would take the pupil or the type out of range, both changes are cut short.
- Since points are only traded, a rating places a pupil within this school. A whole school that
  improves shows as types whose ratings fall.
- An assigned item's answer doesn't move the step, even if its assignment has been removed. An
  ordinary item that's open in older data stays open, however far it is from the pupil's new step.
- When every item that's assigned to a pupil or suits them is cooling down, they wait, and aren't
  given any other.
- Items are the same if they read the same, so `3 + 4` and `4 + 3` differ.
- A window starts when the item is served, whether or not it's answered. `NEXT` drops an unanswered
  item at no cost, and never sends it again within its window. After `ERR wait` it's still open.
- A change of the machine's date while the server runs ends no window, and nor does time for which
  the machine sleeps. A stop counts for as long as the date moved between the shutdown and the next
  start. After a crash, it's timed from the last `NEXT`.
- That date is believed. So setting it forward during a stop, or between the last item and a crash,
  ends windows early.
- Stops don't count while the date is behind the server's own clock. So after one lesson on a date
  that's a year ahead, only running time counts for over a year.
- A pupil's rating in a type starts at their overall rating when they first answer it, and then
  moves by the same formula, without taking points from the type.
- The weakest types are those in which the pupil's rating has the least lead over the type's, among
  those that they've got wrong at least once. A tie goes to the type that `TYPES` lists first.
- A reset clears the pupil's ratings, step, counts of answers, assignments and open item. It keeps
  their cooldown windows and item numbers, and gives no points back to the types.
- A removal clears the same things, and frees the pupil's place at once. Every request but `ENROLL`
  then treats the name as one that was never enrolled.
- `ENROLL` accepts a removed name at once, if there's room. The pupil is then as after a reset.
  Their windows have run on and still count toward the quota, and their item numbers carry on, even
  if the name has gone to a different child.
- A removed pupil's name and last item number are kept for good, unless they never had an item.
  Their windows are dropped at the first removal, of anyone, once the last of them has ended.
- An assignment is for 1 to 100 answers in one type, and is finished once that many are marked,
  right or wrong. It then stays listed.
- A pupil has at most one assignment in each type. `ASSIGN` replaces a finished one, and the new one
  is their newest. It applies to all of its pupils or to none.
- `NEXT` serves from the oldest unfinished assignment that has a free item, whatever the pupil's
  level, and otherwise serves an ordinary item. Both share the windows, the numbers and the quota.
- An answer counts only toward the assignment that its item was served for. `ASSIGN` and `UNASSIGN`
  leave an open item open. If its assignment is removed, it's still marked as an assigned item, but
  counts toward none, not even a new one in that type.
- An answer to an assigned item leaves the pupil's overall counts and stake alone too. Their rating
  and counts in that type move as usual.
- A malformed request gets `ERR bad` even from a tablet that would be denied it.
- A school holds 10,000 pupils, not counting those who have been removed. A pupil who has 1,000
  items cooling down waits until one is free.
- Tablets are trusted to name the pupil, so a signed-in tablet can act for any of them. It can learn
  and lower their rating, do their assignments, or use up their 1,000 items.
- No connections are kept for teachers, so tablets that fill the server shut them out. With a hard
  limit of 1,024 open files, it holds 448 connections.
- The machine needs the memory that README.md gives. Once the school takes 70% of it, every change
  gets `ERR down`, and that doesn't mend by itself. Reports still work, but `PUPILS` and the whole
  school's `ASSIGNMENTS` get `ERR down` if there's no room for the listing, beside any others that
  are still being sent.
- Once a teacher has signed in, any line of theirs may have 2,048 bytes. A sign-in line or a
  tablet's may have 256. Neither counts the LF or CR LF at its end.
- A connection is closed after 10 seconds of silence before it signs in, or an hour after. It's
  also closed if one line takes 30 seconds to arrive. A line with no end is never run.
- The server won't start if a tablet's token is also a teacher's.
