import ./school_clock { Reading }

test "the listing of all assignments fits the room that's set aside for it" {
  name = each("a", "a".repeat(32))
  var school = School.new()
  school.enroll(name)

  // This is the longest line that there can be.
  school.assign(Set.of([name]), :short_multiplication, 100)
  for turn in 0..100 {
    served = school.serve(name, Reading { start_date: Moment.epoch(), uptime: 0s }, turn)
    _ = school.answer(name, served.number, if turn % 2 == 0 { served.item.answer } else { -1 })
  }

  :needs_room(room) = run_if_room(school, Lookup { query: :all_assignments, room: 0 })
    else panic("no room was asked for")
  header = "OK 1\n"
  line = "{name} short_multiplication 100 50 50\n"
  expect run_if_room(school, Lookup { query: :all_assignments, room }) is :reply(reply)
    and reply.text == header + line
  expect line.size <= max_assignments_size(school) - max_assignments_size(School.new())
}
