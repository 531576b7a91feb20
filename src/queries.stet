// The requests that only read, and the text of their replies.
import ./history
import ./items { Kind }
import ./school { School }

pub type Query = pupils | kinds

pub fn run(school: School, query: Query) -> Text {
  match query {
    :pupils =>
      listing(school.pupils.keys().sorted().map(name => "{name} {school.pupils[name].rating}"))
    :kinds => listing(
      Kind.all.map(kind => "{kind.name} {school.kinds.of(kind)} {history.cooldown(kind).seconds()}")
    )
  }
}

fn listing(lines: [Text]) -> Text {
  var reply = "OK {lines.size}"
  for line in lines { reply.add("\n{line}") }

  reply
}
