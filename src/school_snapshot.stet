// Saves the school as rows, and loads either those or the whole snapshot of an earlier build.
part of school

// The school as the engine holds it. Loading has to overwrite everything, so it's done by this
// type's methods, which leaves all of School's bound by its claims. main.stet claims that only the
// engine calls them.
pub type SavedSchool { pub school: School }

pub fn SavedSchool.new() -> SavedSchool { SavedSchool { school: School.new() } }

// A snapshot is written a row at a time, since a full school has no room for a copy of itself.
pub type Row =
  | common(kinds: KindRatings, clock: SchoolClock)
  | pupil(name: Name, pupil: Pupil)
  | leaver(name: Name, leaver: Leaver)

pub Row is Bytes

pub SavedSchool is state_machine.InRows {
  Row = Row

  fn each_row(self, save: fn(take Row)) {
    save(:common(@school.kinds, @school.clock))
    for name, pupil in @school.pupils { save(:pupil(name, pupil)) }
    for name, leaver in @school.leavers.by_name { save(:leaver(name, leaver)) }
  }

  fn restore(edit self, row: Row) {
    match row {
      :common(kinds, clock) => {
        @school.kinds = kinds
        @school.clock = clock
      }
      :pupil(name, pupil) => @school.pupils[name] = pupil.regrown()
      :leaver(name, leaver) => @school.leavers.restore(name, leaver)
    }
  }

  fn restore_whole(edit self, saved: [u8]) -> Bool {
    whole = bytes.try_decode<WholeSchool>(saved) else return false
    @restore(:common(whole.kinds, whole.clock))
    for name, pupil in take whole.pupils { @restore(:pupil(name, pupil.placed(@school.kinds))) }
    for name, leaver in whole.leavers.by_name { @restore(:leaver(name, leaver)) }

    true
  }
}

// The snapshot that earlier builds wrote. Its pupils have no steps.
data WholeSchool {
  pupils: Map<Name, Pupil> = Map(),
  kinds: KindRatings = KindRatings.new(),
  clock: SchoolClock = SchoolClock.new(),
  leavers: Leavers = Leavers.new(),
}

WholeSchool is Bytes
