// The requests that only read, and the text of their replies.
must only panic explicitly

import ./history
import ./items { Kind }
import ./pupil { Pupil }
import ./refusal { Refusal }
import ./school { Name, School }

pub type Query = pupils | kinds | ratings(name: Name) | weakest(name: Name)

pub fn run(school: School, query: Query) -> Text {
  match query {
    :pupils => listing(school.pupils.map((name, pupil) => "{name} {pupil.rating}").sorted())
    :kinds => listing(Kind.all.map(kind => kind_line(school, kind)))
    :ratings(name) => {
      pupil = school.pupils.get(name) else return Refusal.missing.reply()
      listing([overall_line(pupil)] + pupil.skills.kinds().map(kind => skill_line(pupil, kind)))
    }
    :weakest(name) => {
      pupil = school.pupils.get(name) else return Refusal.missing.reply()
      listing(pupil.skills.weakest(school.kinds).map(kind => skill_line(pupil, kind)))
    }
  }
}

fn kind_line(school: School, kind: Kind) -> Text {
  "{kind.name} {school.kinds.of(kind)} {history.cooldown(kind).seconds()}"
}

fn overall_line(pupil: Pupil) -> Text { "overall {pupil.rating} {pupil.right} {pupil.wrong}" }

fn skill_line(pupil: Pupil, kind: Kind) -> Text {
  skill = pupil.skills.by_kind.get(kind) else panic("only answered types are reported")
  "{kind.name} {skill.rating} {skill.right} {skill.wrong}"
}

fn listing(lines: [Text]) -> Text {
  var reply = "OK {lines.size}"
  for line in lines { reply.add("\n{line}") }

  reply
}
