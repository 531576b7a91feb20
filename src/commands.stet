// The requests that change the school. Each is logged, and a restart may run it again.
must only panic explicitly

import bytes { Bytes }
import ./assignments { Count }
import ./items { Kind }
import ./pupil_name { Name }
import ./refusal { Refusal }
import ./reply { Reply }
import ./school { School }
import ./school_clock { Reading }

pub type Command =
  | enroll(name: Name)
  | next(name: Name, reading: Reading, seed: Int)
  | answer(name: Name, number: Int, given: Int)
  | reset(name: Name)
  | stop(reading: Reading)  // The server sends this itself, as it shuts down.
  | assign(names: Set<Name>, kind: Kind, count: Count)
  | unassign(name: Name, kind: Kind)
  | remove(name: Name)

pub Command is Bytes

pub spec fn Command.is_for(self, pupil: Name) -> Bool {
  match self {
    :enroll(name) | :next(name, _, _) | :answer(name, _, _) | :reset(name) => name == pupil
    :assign(names, _, _) => names.has(pupil)
    :unassign(name, _) | :remove(name) => name == pupil
    :stop(_) => false
  }
}

// Says whether the engine refuses this command once memory is short, which keeps room for reports.
// That goes for every client's command, even one that would free memory. Only a stop is let
// through.
pub fn may_grow(command: Command) -> Bool { command is not :stop(_) }

pub fn run(edit school: School, command: Command) -> Reply fails Refusal {
  // Every change comes through here, so no command can get around School's rules.
  claim school.keeps_windows(old school) and school.reopens_no_item(old school)
  claim every name: Name {
    command.is_for(name) or identical(school.pupils.get(name), (old school).pupils.get(name))
  }

  claim command is :enroll(_) | :remove(_) or school.keeps_roll(old school)
  claim every name: Name {
    not school.pupils.has(name) or (old school).pupils.has(name) or command == :enroll(name)
  }

  claim if command is :remove(name) { not school.pupils.has(name) }
  claim if command is :stop(_) { identical(school.pupils, (old school).pupils) }
  claim command is :answer(_, _, _) or identical(school.kinds, (old school).kinds)
  claim command is :answer(_, _, _) | :reset(_) | :remove(_)
    or (school.keeps_pupils_ratings(old school) and school.keeps_steps(old school))
  claim command is :answer(_, _, _) or school.credits_no_work(old school)
  claim command is :reset(_) | :remove(_) | :unassign(_, _) or school.loses_no_work(old school)

  match command {
    :enroll(name) => {
      school.enroll(name)
      Reply.ok()
    }
    :next(name, reading, seed) => {
      served = school.serve(name, reading, seed)
      Reply.line("OK {served.number} {served.item.kind.name} {served.item.question}")
    }
    :answer(name, number, given) => {
      mark = school.answer(name, number, given)
      verdict = if mark.is_right { "right" } else { "wrong" }
      Reply.line("OK {verdict} {mark.item.answer} {mark.change} {mark.rating}")
    }
    :reset(name) => {
      school.reset(name)
      Reply.ok()
    }
    :remove(name) => {
      school.remove(name)
      Reply.ok()
    }
    :assign(names, kind, count) => {
      school.assign(names, kind, count)
      Reply.ok()
    }
    :unassign(name, kind) => {
      school.unassign(name, kind)
      Reply.ok()
    }
    :stop(reading) => {
      school.stop(reading)
      Reply.ok()
    }
  }
}
