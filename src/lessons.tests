// Follows pupils through lessons, to see where the rules take them.
import ./items { Kind }
import ./test_pupil
import ./test_server { Server }

const first_four: List<Kind> = [:add_to_10, :subtract_to_10, :add_to_20, :subtract_to_20]

fn Server.enroll_class(edit self) -> List<Text> {
  class = List.filled_by(30, index => "pupil-{index}")
  for name in class { expect @send("ENROLL {name}") == "OK" }

  class
}

// The pupil does one item, which they get right if they know its type. If they have to wait, they
// come back a day later. Returns the type.
fn Server.do_item(edit self, name: Str, known: [Kind]) -> Kind {
  var reply = @send("NEXT {name}")
  if reply == "ERR wait" {
    @pass_time(24h)
    reply = @send("NEXT {name}")
  }

  item = test_pupil.read_item(reply)
  kind = Kind.from_name(item.kind) else panic("not a type")
  given = if known.has(kind) { item.answer } else { -1 }
  expect @send("ANSWER {name} {item.number} {given}").starts_with("OK ")
  kind
}

test "a class that could only do the easiest type moves on, once it gets everything right" {
  var server = Server.new(1)
  class = server.enroll_class()
  for _ in 0..40 {
    for name in class { _ = server.do_item(name, [:add_to_10]) }
  }

  server.pass_time(5m)
  for turn in 1..=46 {
    for name in class {
      kind = server.do_item(name, Kind.all)
      if turn == 46 { expect kind is :short_division | :long_multiplication }
    }
  }
}

test "a new pupil gets items that they can do, after others have made those types look hard" {
  var server = Server.new(1)
  for name in server.enroll_class() {
    for _ in 0..300 { _ = server.do_item(name, Kind.all[4..]) }
  }

  expect server.send("ENROLL ann") == "OK"
  kinds = List.filled_by(200, _ => server.do_item("ann", first_four))
  expect kinds.count(kind => first_four.has(kind)) >= 149
}

// Each of the first `pupils` does this many items, and knows the types whose bits are set.
type Lesson { pupils: u8, items: u8, known_bits: u16 }

type Lessons = List<Lesson> where it.size <= 3

// Returns a school whose ratings are wherever these lessons have left them.
fn after_lessons(lessons: Lessons, seed: Int) -> Server {
  var server = Server.new(seed)
  class = server.enroll_class()
  for lesson in lessons {
    known = Kind.all.filter(kind => ((lesson.known_bits >> Int(kind)) & 1) == 1)
    for _ in 0..lesson.items % 64 {
      for name in class.first_items(lesson.pupils) { _ = server.do_item(name, known) }
    }
  }

  server
}

test "after any lessons, 45 right answers take a pupil to the top" (lessons: Lessons, seed: u32) {
  set_time_limit(120s)
  var server = after_lessons(lessons, seed)
  kinds = List.filled_by(50, _ => server.do_item("pupil-0", Kind.all))
  expect kinds[45..].all(kind => kind is :short_division | :long_multiplication)
}

type KnownCount = Int where 2 <= it <= 16

test "after any lessons, a new pupil can soon do about three items in four" (
  lessons: Lessons,
  known_count: KnownCount,
  seed: u32,
) {
  set_time_limit(120s)
  var server = after_lessons(lessons, seed)
  expect server.send("ENROLL ann") == "OK"
  known = Kind.all[..known_count]
  kinds = List.filled_by(100, _ => server.do_item("ann", known))
  expect kinds[..4].any(kind => known.has(kind))
  expect kinds.count(kind => known.has(kind)) >= 73
}
