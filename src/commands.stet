// The requests that change the school. Each is logged, and a restart may run it again.
import bytes { Bytes }
import ./refusal { Refusal }
import ./school { Name, School }
import ./school_clock { Reading }

pub type Command =
  | enroll(name: Name)
  | next(name: Name, reading: Reading, seed: Int)
  | answer(name: Name, number: Int, given: Int)
  | reset(name: Name)

pub Command is Bytes

// Returns the reply.
pub fn run(edit school: School, command: Command) -> Text fails Refusal {
  match command {
    :enroll(name) => {
      school.enroll(name)
      "OK"
    }
    :next(name, reading, seed) => {
      served = school.serve(name, reading, seed)
      "OK {served.number} {served.item.kind.name} {served.item.question}"
    }
    :answer(name, number, given) => {
      mark = school.answer(name, number, given)
      verdict = if mark.is_right { "right" } else { "wrong" }
      "OK {verdict} {mark.item.answer} {mark.change} {mark.rating}"
    }
    :reset(name) => {
      school.reset(name)
      "OK"
    }
  }
}
