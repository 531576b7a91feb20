// What the school still knows of pupils who have been removed. No report reads it. It's there for
// when one is enrolled again, so that no item comes back early and no item number is used twice.
must only panic explicitly

import bytes { Bytes }
import ./history { History }
import ./pupil { Pupil }
import ./pupil_name { Name }

pub type Leaver {
  pub readonly history: History,
  pub readonly served_count: Size,
  last_window_end: Moment,
}
  claim every _, until in @history.cooling_until { until <= @last_window_end }

pub Leaver is Bytes

pub type Leavers { pub readonly by_name: Map<Name, Leaver> = Map() }

pub Leavers is Bytes

pub fn Leavers.new() -> Leavers { Leavers {} }

// Nothing is kept of a pupil who never had an item, such as one whose name was mistyped.
pub fn Leavers.add(edit self, name: Name, pupil: Pupil) {
  last_window_end = pupil.history.cooling_until.values().max()
  if last_window_end is none and pupil.served_count == 0 { return }
  @by_name[name] = Leaver {
    history: pupil.history.regrown(),
    served_count: pupil.served_count,
    last_window_end: last_window_end else Moment.epoch(),
  }
}

pub fn Leavers.restore(edit self, name: Name, leaver: Leaver) {
  @by_name[name] = Leaver { ..leaver, history: leaver.history.regrown() }
}

// Leavers don't count toward the school's size, so their histories would otherwise fill its memory.
pub fn Leavers.drop_ended_windows(edit self, now: Moment) {
  for _, edit leaver in @by_name {
    if leaver.last_window_end <= now { leaver.history = History.new() }
  }
}

// Returns a fresh pupil, with any windows and item numbers that were kept under this name.
pub fn Leavers.admit(edit self, name: Name) -> Pupil {
  leaver = @by_name.swap_remove(name) else return Pupil.new()
  Pupil.afresh(leaver.history, leaver.served_count)
}
