// The requests that only read, and the text of their replies.
must only panic explicitly

import ./history
import ./items { Kind }
import ./pupil { Pupil }
import ./ratings { Rating, Tally }
import ./refusal { Refusal }
import ./school { Name, School }

pub type Query =
  | pupils
  | kinds
  | ratings(name: Name)
  | weakest(name: Name)
  | assignments(name: Name)
  | all_assignments

pub fn run(school: School, query: Query) -> Text {
  match query {
    :pupils => listing(school.pupils.map((name, pupil) => "{name} {pupil.rating}").sorted())
    :kinds => listing(Kind.all.map(kind => kind_line(school, kind)))
    :ratings(name) => {
      pupil = school.pupils.get(name) else return Refusal.missing.reply()
      overall = rating_line("overall", pupil.rating, pupil.tally)
      listing([overall] + pupil.skills.kinds().map(kind => skill_line(pupil, kind)))
    }
    :weakest(name) => {
      pupil = school.pupils.get(name) else return Refusal.missing.reply()
      listing(pupil.skills.weakest(school.kinds).map(kind => skill_line(pupil, kind)))
    }
    :assignments(name) => {
      pupil = school.pupils.get(name) else return Refusal.missing.reply()
      listing(assignment_lines(name, pupil))
    }
    :all_assignments => listing(school.pupils.keys().sorted().flat_map(name => {
      assignment_lines(name, school.pupils.get(name) else panic("the name is one of the keys"))
    }))
  }
}

fn kind_line(school: School, kind: Kind) -> Text {
  "{kind.name} {school.kinds.of(kind)} {history.cooldown(kind).seconds()}"
}

fn skill_line(pupil: Pupil, kind: Kind) -> Text {
  skill = pupil.skills.by_kind.get(kind) else panic("only answered types are reported")
  rating_line(kind.name, skill.rating, skill.tally)
}

fn rating_line(label: Str, rating: Rating, tally: Tally) -> Text {
  "{label} {rating} {tally.right} {tally.wrong}"
}

fn assignment_lines(name: Str, pupil: Pupil) -> List<Text> {
  pupil.assignments.by_kind.map((kind, assignment) => {
    "{name} {kind.name} {assignment.count} {assignment.tally.right} {assignment.tally.wrong}"
  })
}

fn listing(lines: [Text]) -> Text {
  var reply = "OK {lines.size}"
  for line in lines { reply.add("\n{line}") }

  reply
}
