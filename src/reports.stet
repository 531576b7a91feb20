// The wording of teachers' reports.
must only panic explicitly

import ./history
import ./items { Kind }
import ./pupil { Pupil }
import ./ratings { Rating, Tally }
import ./reply { Reply }
import ./school { School }

pub fn pupils(school: School) -> Reply {
  Reply.listing(school.pupils.map((name, pupil) => "{name} {pupil.rating}").sorted())
}

pub fn kinds(school: School) -> Reply {
  Reply.listing(Kind.all.map(kind => kind_line(school, kind)))
}

pub fn ratings_of(pupil: Pupil) -> Reply {
  overall = rating_line("overall", pupil.rating, pupil.tally)
  Reply.listing([overall] + pupil.skills.kinds().map(kind => skill_line(pupil, kind)))
}

pub fn weakest_of(pupil: Pupil, school: School) -> Reply {
  Reply.listing(pupil.skills.weakest(school.kinds).map(kind => skill_line(pupil, kind)))
}

pub fn assignments_of(name: Str, pupil: Pupil) -> Reply {
  Reply.listing(assignment_lines(name, pupil))
}

// This can be megabytes long, so it's written straight into a reply with room for `max_size` bytes.
pub fn all_assignments(school: School, max_size: Size) -> Reply {
  // The prover doesn't know the school's limits, but it can see that this sum fits an i128.
  line_count = school.pupils.map((_, pupil) => i128(pupil.assignments.by_kind.size)).sum()
  var reply = Reply.begin_listing(line_count, capacity: max_size)
  for name in school.pupils.keys().sorted() {
    pupil = school.pupils.get(name) else panic("the name is one of the keys")
    for line in assignment_lines(name, pupil) { reply.add_line(line) }
  }

  reply
}

fn kind_line(school: School, kind: Kind) -> Text {
  "{kind.name} {school.kinds.of(kind)} {history.cooldown(kind).seconds()}"
}

fn skill_line(pupil: Pupil, kind: Kind) -> Text {
  skill = pupil.skills.by_kind.get(kind) else panic("only answered types are reported")
  rating_line(kind.name, skill.rating, skill.tally)
}

fn rating_line(label: Str, rating: Rating, tally: Tally) -> Text {
  "{label} {rating} {tally.right} {tally.wrong}"
}

fn assignment_lines(name: Str, pupil: Pupil) -> List<Text> {
  pupil.assignments.by_kind.map((kind, assignment) => {
    "{name} {kind.name} {assignment.count} {assignment.tally.right} {assignment.tally.wrong}"
  })
}
