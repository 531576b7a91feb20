# Notes

## Open questions
- **Does a pupil have one rating or several?** SPEC.md speaks of both. A pupil has one overall
  rating, which chooses their items and trades points with the item types. They also have a rating
  in each type that they've answered, which is only for the teacher's reports.
- **Who says which pupil is at a tablet?** The tablet does. Tablets and teachers sign in with
  tokens, but pupils have no passwords, so a signed-in tablet can act for any enrolled pupil.
- **Should a pupil who has left be erased?** SPEC.md doesn't ask for it, so nobody is ever removed.

## Rules that must always hold
1. No pupil is served the same item again within its type's cooldown window.
2. After each answer, the pupil's rating change and the item type's change are whole numbers that
   add to zero.
3. Every item's answer is correct, and is within its type's bounds.
4. A rating never leaves its range.
5. An item is marked at most once, and a right answer never costs a pupil points.
6. Whatever the server has confirmed, be it an item served or a rating, survives a restart.
7. Only a teacher can see a report or reset a pupil.
