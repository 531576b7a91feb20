# Reviews

## 2027-01-07, at 5f04e26
I ran the built server for 120,000 random requests against a model of NOTES.md, through 217 kills
and shutdowns, and every reply agreed. I also tried odd text, the limits on lines and connections,
wrong tokens, 50 callers racing, a real 5-minute window across restarts, damaged, moved and linked
data, two servers on one folder, and a full school under several memory limits. Changes of date were
tried in the simulator, on the real `main`.

Below, to *fill* a pupil is to assign them all 16 types with a count of 100, in the reverse of
`TYPES`'s order, and send `NEXT` 1,000 times. Names had 32 bytes, and 100 tablets worked at once.

### Bugs, worst first
1. **A large school crashes the server, and again after each restart, with more memory than
   README.md asks for.**
   - Input: start with `STET_MEMORY=2G`, and enroll and fill 9,000 pupils. Then send SIGTERM, or
     keep sending `NEXT` until the server next takes a snapshot.
   - Right: it keeps serving, and stops cleanly. README.md gives 1.7 GB for 10,000 such pupils, and
     NOTES.md says that even when memory is short, changes get `ERR down` and reports still work.
   - Seen: it exits with 101, logging `task stopped: Memory`. After it had died under load, each of
     five restarts died too, about 5 s after opening. One start with 3G ended that, but back at 2G,
     SIGTERM again gave 101. All 9,000 pupils were still there. It also died in one of four runs
     that filled 10,000 pupils at 2G. With 8,500 it stopped cleanly.
2. **With that memory, a full school can't be saved at shutdown, so it can't be upgraded.**
   - Input: start with `STET_MEMORY=2G` (or 1700M, or 1900M), and enroll and fill 10,000 pupils.
     Send SIGTERM, and start another build. Mine differed only in the wording of `listening on`.
   - Right: the other build opens the school, since that's README.md's way to change builds.
   - Seen: the server logs `the state is too large to be saved whole`, and its log keeps growing.
     SIGTERM exits with 0 but logs `couldn't save a last snapshot`, every time. The other build
     exits with 2, and says to stop the old one with SIGTERM. With 2300M the snapshot is saved.
3. **When memory is short, the whole school's `ASSIGNMENTS` gets no reply.**
   - Input: start with `STET_MEMORY=128M`, enroll 3,000 pupils and assign them all 16 types. Fill
     them until `NEXT` gets `ERR down`, which took about 1,640. Then send `ASSIGNMENTS`.
   - Right: the listing, since NOTES.md says that "reports still work".
   - Seen: the connection is reset, without even `ERR down`, on every try. `PUPILS` works.
4. **A stop isn't counted if the date was put right during a run that served no item.**
   - Input (simulated): enroll ann, send `NEXT ann` 400 times, which uses up the 180 items of
     `add_to_20` and `subtract_to_20`, and stop. Start with the date 48 hours behind, put it right,
     and stop. Start 16 hours later, and send `NEXT ann` 400 times.
   - Right: those 180 are free, since their window is 10 minutes. NOTES.md says that a stop counts
     "for as long as the date moved between the shutdown and the next start", and the date was right
     at both.
   - Seen: none is served. Without the wrong date, all are. This only delays items.
5. **A removal can keep windows that have ended.**
   - Input: enroll ann and bob. Send `ASSIGN ann add_to_10 100`, `NEXT ann` 45 times and
     `REMOVE ann`. Over 5 minutes later, send `REMOVE bob`, and stop.
   - Right: ann's windows are gone. NOTES.md drops them "at the first removal, of anyone, once the
     last of them has ended".
   - Seen: the snapshot has 1,075 bytes, against 217 if `NEXT bob` comes just before `REMOVE bob`.
     No reply changes.

### For the owner to decide
I saw each of these. The documents name all but the first.
- **A log that's cut short opens as an older school.** After 200 enrollments, a removal and a kill,
  I cut the log's records in half, as an unfinished copy might. The server opened with 102 pupils,
  the removed one among them, and logged only that 2 bytes were incomplete. Stet's log documents
  this. A snapshot that's cut short is refused.
- **A new child who's given a removed name inherits its windows.** After 1,000 items, `REMOVE sam`
  and `ENROLL sam`, the new sam's first `NEXT` gets `ERR wait`. This is NOTES.md's open question.
- **A teacher can't undo a tablet's using up a pupil's 1,000 items.** Any tablet can do that to any
  pupil, and neither `RESET` nor `REMOVE` and `ENROLL` ends the wait.
- **`REMOVE` doesn't erase a child's name.** After one item, a removal and a shutdown,
  `oliver.smith` can still be read in the saved file.
- **Removing pupils doesn't relieve a shortage of memory.** `REMOVE` and `RESET` get `ERR down` too.
  Removed pupils can also cause one: at 128M, after 1,750 had each had 1,000 items and been removed,
  `ENROLL` got `ERR down` with 50 on the roll.
- **Tablets can shut teachers out.** With 1,024 open files and 448 tablets, a teacher gets
  `ERR busy`. 600 connections that hadn't signed in didn't shut one out.
- **A wrong date can repeat items, or hold them back** (simulated). With the date set forward 16
  hours and then a power failure, 180 items came back at once. After one lesson dated a year ahead,
  a stop of 72 hours didn't count, and the pupil soon got `ERR wait`.

## 2027-01-07, at 761c7d8
The code hasn't changed since the review above, so its bugs are still open. That review checked that
replies follow NOTES.md's rules. I looked at where those rules take a class, and a school over
years. Runs that are marked *simulated* used the real `main` in the simulator, with a day between
lessons. In a lesson, each pupil sends `NEXT`, then each answers, and so on.

I found nothing wrong in these, on the built server: opening data that three earlier builds had
saved, with open items and windows; kills and SIGTERM during a start; SIGTERM amid pipelined
requests; refused writes; a data folder that's deleted in use, nested or shared with other files; a
port in use; odd tokens; half-closed, slow and flooding clients; and 30 teachers fetching the 9 MB
listing at once.

### Bugs, worst first
1. **A class of beginners can be stuck on `add_to_10`, however many they get right.**
   - Input: enroll 30 pupils in a new school. Give a lesson of 40 items each, in which they get
     `add_to_10` right and every other type wrong. From then on, they get every item right.
   - Right: they move on to harder types. SPEC.md says that each item "suits the pupil's current
     level", and README.md that "pupils find their level". Without that first lesson, the same
     class reached `long_multiplication` within 45 items.
   - Seen: the first lesson leaves `add_to_10` at about 1010, the pupils at about 1870, and every
     other type at about 2490 or more. In four more lessons, 5 minutes apart, all 5,400 items were
     `add_to_10`, and every answer's change was 0. That happened in three runs of three, and
     likewise for a class that knew two types. Simulated, 50 lessons moved no rating. `RESET` did
     free a pupil.
   - It needs a class that seldom slips or guesses right (simulated, 50 lessons). With 1 or 2% of
     slips throughout, two runs of six stayed stuck, and with 5% none did. With the first lesson
     above and 2% afterwards, both runs did. A class of 20 was stuck, and one of 10 wasn't.
2. **As pupils pass through the school, beginners are given work far beyond them.**
   - Input (simulated): six year groups of 10, with 30 lessons of 20 items a year. A pupil knows the
     first 1 + 2.6 × (years at school) types of `TYPES`, give or take 1.5. They get 95% of those
     right, and 10% of the rest. Each year, remove the oldest 10 and enroll 10 beginners. In year 8,
     follow a new pupil who gets only `add_to_10` and `subtract_to_10` right. I ran three seeds.
   - Right: that pupil soon gets items that they can do, by the same words of SPEC.md. In year 1,
     their first came within 6 items, and about 70% of their last 300 were ones that they could do.
   - Seen: they began with `short_multiplication` and `short_division`, and the first item that they
     could do was their 44th to 55th. In two runs, the seven easiest types were all rated 30 or
     less by the year's end. The pupil sat at 0, and could do under a third of their last 300
     items, which were spread from `add_to_10` to `tables_to_5`. With a `RESET` of everyone each
     year, the share was sound, but the first that they could do was still their 46th to 56th.
   - NOTES.md says that types' ratings fall as a school improves, but not that this follows. The
     figures depend on my model of a pupil.

### For the owner to decide
I saw both on the built server.
- **One tablet can spoil the types' ratings for the whole school, and no request restores them.**
  NOTES.md only says that a tablet can harm the pupils that it names. For each of 30 pupils in turn,
  I answered up to 300 items, with the first four types wrong and the rest right. Those four ended
  at about 2800, and stayed there when all 30 were reset. A new pupil who knew just those four got
  none of them in 200 items.
- **A pupil who skips what they can't do never gets easier items.** NOTES.md lets `NEXT` drop an
  item at no cost. After 500 skips, the pupil had been offered no `add_to_10`, and `RATINGS` gave
  `overall 2000 0 0`, so a teacher can't tell them from one who was absent.
