// The practice that teachers have set one pupil.
must only panic explicitly

import bytes { Bytes }
import ./items { Kind }
import ./ratings { Tally }

// How many answers an assignment asks for.
pub type Count = Int where 1 <= it <= 100

pub type Assignment { pub readonly count: Count, pub readonly tally: Tally = Tally {} }
  claim @tally.right + @tally.wrong <= @count

pub Assignment is Bytes

fn Assignment.is_finished(self) -> Bool { @tally.right + @tally.wrong >= @count }

// The map's order is the assignments' age, oldest first, so don't use swap_remove on it.
pub type Assignments { pub readonly by_kind: Map<Kind, Assignment> = Map() }

pub Assignments is Bytes

pub fn Assignments.new() -> Assignments { Assignments {} }

pub spec fn Assignments.is_older(self, a: Kind, b: Kind) -> Bool {
  @by_kind.position(a) is some(first) and @by_kind.position(b) is some(second) and first < second
}

// The assignments in every other type are as they were, and in the same order.
pub spec fn Assignments.keeps_others(self, earlier: Assignments, kind: Kind) -> Bool {
  @by_kind.keys().filter(other => other != kind)
      == earlier.by_kind.keys().filter(other => other != kind)
    and every other: Kind {
      other == kind or @by_kind.get(other) == earlier.by_kind.get(other)
    }
}

// The newest assignment is in this type, and has no answers yet.
pub spec fn Assignments.has_added(self, earlier: Assignments, kind: Kind, count: Int) -> Bool {
  @by_kind.get(kind) is some(added)
    and added.count == count
    and added.tally.right + added.tally.wrong == 0
    and @by_kind.keys().last() == kind
    and @keeps_others(earlier, kind)
}

// One answer has counted toward the assignment in its type, and toward no other.
pub spec fn Assignments.has_recorded(
  self,
  earlier: Assignments,
  kind: Kind,
  is_right: Bool,
) -> Bool {
  earlier.by_kind.get(kind) is some(was)
    and @by_kind.get(kind) is some(assignment)
    and assignment.count == was.count
    and assignment.tally.has_counted(was.tally, is_right)
    and @by_kind.keys() == earlier.by_kind.keys()
    and @keeps_others(earlier, kind)
}

pub fn Assignments.has_unfinished(self, kind: Kind) -> Bool {
  claim result
    == (@by_kind.get(kind) is some(work) and work.tally.right + work.tally.wrong != work.count)

  @by_kind.get(kind) is some(assignment) and not assignment.is_finished()
}

// The types that are still to be practiced, oldest first.
pub fn Assignments.unfinished_kinds(self) -> List<Kind> {
  claim every kind: Kind { result.has(kind) == @has_unfinished(kind) }
  claim every later in 0..result.size {
    every earlier in 0..later { @is_older(result[earlier], result[later]) }
  }

  @by_kind.keys().filter(kind => @has_unfinished(kind))
}

// The new assignment is the newest, even if it replaces an old one.
pub fn Assignments.add(edit self, kind: Kind, count: Count) {
  claim @has_added(old self, kind, count)

  @remove(kind)
  @by_kind[kind] = Assignment { count }
}

pub fn Assignments.remove(edit self, kind: Kind) {
  claim not @by_kind.has(kind) and @keeps_others(old self, kind)

  @by_kind.retain((other, _) => other != kind)
}

pub fn Assignments.record(edit self, kind: Kind, is_right: Bool) {
  proved require @has_unfinished(kind)
  claim @has_recorded(old self, kind, is_right)

  @by_kind[kind].tally.count(is_right)
}
