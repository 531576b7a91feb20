// Parses a line into a request. README.md lists the requests.
import ./assignments { Count }
import ./commands { Command }
import ./items { Kind }
import ./pupil_name { Name }
import ./queries { Query }
import ./refusal { Refusal }
import ./school_clock { Reading }

pub type Request = command(Command) | query(Query)

// A command can't read a clock or draw a random number as it runs, so it carries what it needs.
pub fn parse(line: [u8], reading: Reading, seed: Int) -> Request {
  text = line.utf8() else fail Refusal.unknown
  match text.words().list()[..] {
    ["NEXT", name] => :command(:next(parse_name(name), reading, seed))
    ["ANSWER", name, number, given] =>
      :command(:answer(parse_name(name), parse_number(number), parse_number(given)))
    ["ENROLL", name] => :command(:enroll(parse_name(name)))
    ["RESET", name] => :command(:reset(parse_name(name)))
    ["REMOVE", name] => :command(:remove(parse_name(name)))
    ["ASSIGN", names, kind, count] =>
      :command(:assign(parse_names(names), parse_kind(kind), parse_count(count)))
    ["UNASSIGN", name, kind] => :command(:unassign(parse_name(name), parse_kind(kind)))
    ["PUPILS"] => :query(:pupils)
    ["TYPES"] => :query(:kinds)
    ["RATINGS", name] => :query(:ratings(parse_name(name)))
    ["WEAKEST", name] => :query(:weakest(parse_name(name)))
    ["ASSIGNMENTS"] => :query(:all_assignments)
    ["ASSIGNMENTS", name] => :query(:assignments(parse_name(name)))
    ["NEXT" | "ANSWER" | "ENROLL" | "RESET" | "REMOVE" | "ASSIGN" | "UNASSIGN", ..] =>
      fail Refusal.bad
    ["PUPILS" | "TYPES" | "RATINGS" | "WEAKEST" | "ASSIGNMENTS", ..] => fail Refusal.bad
    else => fail Refusal.unknown
  }
}

fn parse_name(word: Str) -> Name { Name.of(word) else fail Refusal.bad }

fn parse_names(word: Str) -> Set<Name> {
  var names = Set<Name>()
  for part in word.split(',') {
    if not names.add(parse_name(part)) { fail Refusal.bad }
  }

  names
}

fn parse_kind(word: Str) -> Kind { Kind.from_name(word) else fail Refusal.bad }

fn parse_count(word: Str) -> Count { Count.of(parse_number(word)) else fail Refusal.bad }

fn parse_number(word: Str) -> Int { word.to_int() else fail Refusal.bad }
