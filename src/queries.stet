// The requests that only read, and the text of their replies.
must only panic explicitly

import ./history
import ./items { Kind }
import ./pupil { Pupil }
import ./ratings { Rating, Tally }
import ./refusal { Refusal }
import ./reply { Reply }
import ./school { Name, School }

pub type Query =
  | pupils
  | kinds
  | ratings(name: Name)
  | weakest(name: Name)
  | assignments(name: Name)
  | all_assignments

// A query, and the bytes of memory that have been set aside for its reply.
pub data Lookup { query: Query, room: Size }

// The engine doesn't let a query fail as a command can, so this carries a refusal back through it.
pub type Outcome = reply(Reply) | refused(Refusal) | needs_room(Size)

// Running out of memory here would end the server, so a reply is only built if there's room for it.
pub fn run_if_room(school: School, lookup: Lookup) -> Outcome {
  needed = room_needed(school, lookup.query)
  if needed > lookup.room { return :needs_room(needed) }
  :reply(run(school, lookup.query) catch refusal { return :refused(refusal) })
}

// A listing of the whole school needs room for a short text for each pupil, to sort them, and for
// both the reply and the connection's copy of it. The other reports have 18 lines at most.
fn room_needed(school: School, query: Query) -> Size {
  match query {
    :pupils => 256 * school.pupils.size
    :all_assignments => 128 * school.pupils.size + 2 * Int(max_assignments_size(school))
    :kinds | :ratings(_) | :weakest(_) | :assignments(_) => 0
  }
}

// The bytes in the listing of all assignments. Each line has at most 32 besides a pupil's name.
fn max_assignments_size(school: School) -> u32 {
  var size: u32 = 32
  for name, pupil in school.pupils {
    size = u32.of(size + (name.size + 32) * pupil.assignments.by_kind.size)
      else panic("a full school's listing is about 10 MB")
  }

  size
}

pub fn run(school: School, query: Query) -> Reply fails Refusal {
  match query {
    :pupils => Reply.listing(school.pupils.map((name, pupil) => "{name} {pupil.rating}").sorted())
    :kinds => Reply.listing(Kind.all.map(kind => kind_line(school, kind)))
    :ratings(name) => {
      pupil = school.pupils.get(name) else fail Refusal.missing
      overall = rating_line("overall", pupil.rating, pupil.tally)
      Reply.listing([overall] + pupil.skills.kinds().map(kind => skill_line(pupil, kind)))
    }
    :weakest(name) => {
      pupil = school.pupils.get(name) else fail Refusal.missing
      Reply.listing(pupil.skills.weakest(school.kinds).map(kind => skill_line(pupil, kind)))
    }
    :assignments(name) => {
      pupil = school.pupils.get(name) else fail Refusal.missing
      Reply.listing(assignment_lines(name, pupil))
    }
    :all_assignments => all_assignments(school)
  }
}

// This can be megabytes long, so it's written straight into a text that has room for it.
fn all_assignments(school: School) -> Reply {
  line_count = school.pupils.map((_, pupil) => i128(pupil.assignments.by_kind.size)).sum()
  var reply = Reply.begin_listing(line_count, capacity: max_assignments_size(school))
  for name in school.pupils.keys().sorted() {
    pupil = school.pupils.get(name) else panic("the name is one of the keys")
    for line in assignment_lines(name, pupil) { reply.add_line(line) }
  }

  reply
}

fn kind_line(school: School, kind: Kind) -> Text {
  "{kind.name} {school.kinds.of(kind)} {history.cooldown(kind).seconds()}"
}

fn skill_line(pupil: Pupil, kind: Kind) -> Text {
  skill = pupil.skills.by_kind.get(kind) else panic("only answered types are reported")
  rating_line(kind.name, skill.rating, skill.tally)
}

fn rating_line(label: Str, rating: Rating, tally: Tally) -> Text {
  "{label} {rating} {tally.right} {tally.wrong}"
}

fn assignment_lines(name: Str, pupil: Pupil) -> List<Text> {
  pupil.assignments.by_kind.map((kind, assignment) => {
    "{name} {kind.name} {assignment.count} {assignment.tally.right} {assignment.tally.wrong}"
  })
}
