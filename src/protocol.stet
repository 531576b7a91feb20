// Parses a line into a request. README.md lists the requests.
import ./commands { Command }
import ./queries { Query }
import ./refusal { Refusal }
import ./school { Name }

pub type Request = command(Command) | query(Query)

pub fn parse(line: [u8]) -> Request {
  text = line.utf8() else fail Refusal.unknown
  match text.words().list()[..] {
    ["ENROLL", name] => :command(:enroll(parse_name(name)))
    ["PUPILS"] => :query(:pupils)
    ["ENROLL" | "PUPILS", ..] => fail Refusal.bad
    else => fail Refusal.unknown
  }
}

fn parse_name(word: Str) -> Name { Name.of(word) else fail Refusal.bad }
