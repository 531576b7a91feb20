// The requests that only read, and the memory that their replies need. reports.stet words those.
must only panic explicitly

import ./pupil { Pupil }
import ./pupil_name { Name }
import ./refusal { Refusal }
import ./reply { Reply }
import ./reports
import ./school { School }

// The bytes that each pupil takes in PUPILS. That covers their line while it's being sorted, in the
// reply as that grows, and in the connection's copy of the reply.
const room_per_listed_pupil = 256

// The bytes that each name takes while ASSIGNMENTS sorts them.
const room_per_sorted_name = 128

// The most bytes in the first line of ASSIGNMENTS, and in each other line besides a pupil's name.
const max_header_size = 32
const max_line_size_without_name = 32

pub type Query =
  | pupils
  | kinds
  | ratings(name: Name)
  | weakest(name: Name)
  | assignments(name: Name)
  | all_assignments

// A query, and the bytes of memory that have been set aside for its reply.
pub data Lookup { query: Query, room: Size }

// The engine doesn't let a query fail as a command can, so this carries a refusal back through it.
pub type Outcome = reply(Reply) | refused(Refusal) | needs_room(Size)

// Running out of memory here would end the server, so a reply is only built if there's room for it.
pub fn run_if_room(school: School, lookup: Lookup) -> Outcome {
  needed = room_needed(school, lookup.query)
  if needed > lookup.room { return :needs_room(needed) }
  :reply(run(school, lookup.query) catch refusal { return :refused(refusal) })
}

pub fn run(school: School, query: Query) -> Reply fails Refusal {
  match query {
    :pupils => reports.pupils(school)
    :kinds => reports.kinds(school)
    :ratings(name) => reports.ratings_of(enrolled(school, name))
    :weakest(name) => reports.weakest_of(enrolled(school, name), school)
    :assignments(name) => reports.assignments_of(name, enrolled(school, name))
    :all_assignments => reports.all_assignments(school, max_assignments_size(school))
  }
}

fn enrolled(school: School, name: Name) -> read Pupil {
  school.pupils.get(name) else fail Refusal.missing
}

fn room_needed(school: School, query: Query) -> Size {
  match query {
    :pupils => room_per_listed_pupil * school.pupils.size

    // The listing is held twice, as the reply and as the connection's copy of it.
    :all_assignments =>
      room_per_sorted_name * school.pupils.size + 2 * Int(max_assignments_size(school))

    // These have 18 lines at most.
    :kinds | :ratings(_) | :weakest(_) | :assignments(_) => 0
  }
}

// The most bytes in the listing of all assignments. The prover doesn't know the school's limits, so
// this is a u32, which shows it that neither this sum nor the one in `room_needed` can overflow.
fn max_assignments_size(school: School) -> u32 {
  var size: u32 = max_header_size
  for name, pupil in school.pupils {
    size = u32.of(size + (name.size + max_line_size_without_name) * pupil.assignments.by_kind.size)
      else panic("a full school's listing is about 10 MB")
  }

  size
}
