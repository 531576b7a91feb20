// Follows pupils through lessons, to see where the rules take them.
import ./items { Kind }
import ./test_pupil
import ./test_server { Server }

const first_four: List<Kind> = [:add_to_10, :subtract_to_10, :add_to_20, :subtract_to_20]

fn Server.enroll_class(edit self) -> List<Text> {
  class = List.filled_by(30, index => "pupil-{index}")
  for name in class { expect @send("ENROLL {name}") == "OK" }

  class
}

// The pupil does one item, which they get right if they know its type. If they have to wait, they
// come back a day later. Returns the type.
fn Server.do_item(edit self, name: Str, known: [Kind]) -> Kind {
  var reply = @send("NEXT {name}")
  if reply == "ERR wait" {
    @pass_time(24h)
    reply = @send("NEXT {name}")
  }

  item = test_pupil.read_item(reply)
  kind = Kind.from_name(item.kind) else panic("not a type")
  given = if known.has(kind) { item.answer } else { -1 }
  expect @send("ANSWER {name} {item.number} {given}").starts_with("OK ")
  kind
}

test "a class that could only do the easiest type moves on, once it gets everything right" {
  var server = Server.new(1)
  class = server.enroll_class()
  for _ in 0..40 {
    for name in class { _ = server.do_item(name, [:add_to_10]) }
  }

  server.pass_time(5m)
  for turn in 1..=46 {
    for name in class {
      kind = server.do_item(name, Kind.all)
      if turn == 46 { expect kind is :short_division | :long_multiplication }
    }
  }
}

test "a new pupil gets items that they can do, after others have made those types look hard" {
  var server = Server.new(1)
  for name in server.enroll_class() {
    for _ in 0..300 { _ = server.do_item(name, Kind.all[4..]) }
  }

  expect server.send("ENROLL ann") == "OK"
  kinds = List.filled_by(200, _ => server.do_item("ann", first_four))
  expect kinds.count(kind => first_four.has(kind)) >= 149
}
