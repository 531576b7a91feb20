// What the school still knows of pupils who have been removed. No report reads it. It's there for
// when one is enrolled again, so that no item comes back early and no item number is used twice.
must only panic explicitly

import bytes { Bytes }
import ./history { History }
import ./pupil { Pupil }
import ./school { Name }

pub type Leaver { pub readonly history: History, pub readonly served_count: Size }

pub Leaver is Bytes

pub type Leavers { pub readonly by_name: Map<Name, Leaver> = Map() }

pub Leavers is Bytes

pub fn Leavers.new() -> Leavers { Leavers {} }

pub fn Leavers.add(edit self, name: Name, pupil: Pupil) {
  @by_name[name] = Leaver { history: pupil.history, served_count: pupil.served_count }
}

// Returns a fresh pupil, with any windows and item numbers that were kept under this name.
pub fn Leavers.admit(edit self, name: Name) -> Pupil {
  leaver = @by_name.swap_remove(name) else return Pupil.new()
  Pupil.afresh(leaver.history, leaver.served_count)
}
