// The requests that only read, and the text of their replies.
must only panic explicitly

import ./history
import ./items { Kind }
import ./pupil { Pupil }
import ./ratings { Rating, Tally }
import ./refusal { Refusal }
import ./school { Name, School }

pub type Query = pupils | kinds | ratings(name: Name) | weakest(name: Name)

pub fn run(school: School, query: Query) -> Text {
  match query {
    :pupils => listing(school.pupils.map((name, pupil) => "{name} {pupil.rating}").sorted())
    :kinds => listing(Kind.all.map(kind => kind_line(school, kind)))
    :ratings(name) => {
      pupil = school.pupils.get(name) else return Refusal.missing.reply()
      overall = rating_line("overall", pupil.rating, pupil.tally)
      listing([overall] + pupil.skills.kinds().map(kind => skill_line(pupil, kind)))
    }
    :weakest(name) => {
      pupil = school.pupils.get(name) else return Refusal.missing.reply()
      listing(pupil.skills.weakest(school.kinds).map(kind => skill_line(pupil, kind)))
    }
  }
}

fn kind_line(school: School, kind: Kind) -> Text {
  "{kind.name} {school.kinds.of(kind)} {history.cooldown(kind).seconds()}"
}

fn skill_line(pupil: Pupil, kind: Kind) -> Text {
  skill = pupil.skills.by_kind.get(kind) else panic("only answered types are reported")
  rating_line(kind.name, skill.rating, skill.tally)
}

fn rating_line(label: Str, rating: Rating, tally: Tally) -> Text {
  "{label} {rating} {tally.right} {tally.wrong}"
}

fn listing(lines: [Text]) -> Text {
  var reply = "OK {lines.size}"
  for line in lines { reply.add("\n{line}") }

  reply
}
