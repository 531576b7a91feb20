// The practice that teachers have set one pupil.
must only panic explicitly

import bytes { Bytes }
import ./items { Kind }
import ./ratings { Tally }

// How many answers an assignment asks for.
pub type Count = Int where 1 <= it <= 100

pub data Assignment { count: Count, tally: Tally = Tally {} }

pub fn Assignment.is_finished(self) -> Bool { @tally.right + @tally.wrong >= @count }

// The map's order is the assignments' age, oldest first, so don't use swap_remove on it.
pub type Assignments { pub readonly by_kind: Map<Kind, Assignment> = Map() }

pub Assignments is Bytes

pub fn Assignments.new() -> Assignments { Assignments {} }

pub fn Assignments.has_unfinished(self, kind: Kind) -> Bool {
  @by_kind.get(kind) is some(assignment) and not assignment.is_finished()
}

// The types that are still to be practiced, oldest first.
pub fn Assignments.unfinished_kinds(self) -> List<Kind> {
  @by_kind.keys().filter(kind => @has_unfinished(kind))
}

// The new assignment is the newest, even if it replaces an old one.
pub fn Assignments.add(edit self, kind: Kind, count: Count) {
  @remove(kind)
  @by_kind[kind] = Assignment { count }
}

pub fn Assignments.remove(edit self, kind: Kind) { @by_kind.retain((other, _) => other != kind) }

pub fn Assignments.record(edit self, kind: Kind, is_right: Bool) {
  proved require @has_unfinished(kind)

  @by_kind[kind].tally.count(is_right)
}
