// The requests that only read, and the text of their replies.
import ./school { School }

pub type Query = pupils

pub fn run(school: School, query: Query) -> Text {
  match query {
    :pupils => listing(school.pupils.keys().sorted().map(name => "{name}"))
  }
}

fn listing(lines: [Text]) -> Text {
  var reply = "OK {lines.size}"
  for line in lines { reply.add("\n{line}") }

  reply
}
