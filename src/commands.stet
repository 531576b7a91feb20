// The requests that change the school. Each is logged, and a restart may run it again.
import bytes { Bytes }
import ./refusal { Refusal }
import ./school { Name, School }

pub type Command = enroll(name: Name)

pub Command is Bytes

// Returns the reply.
pub fn run(edit school: School, command: Command) -> Text fails Refusal {
  match command {
    :enroll(name) => {
      school.enroll(name)
      "OK"
    }
  }
}
