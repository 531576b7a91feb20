// The terms in which the school's claims are stated, and two rules that follow from its types.
// Nothing here runs.
part of school

// The windows that go with a name, whether or not it's enrolled.
pub spec fn School.history_of(self, name: Name) -> History {
  if @pupils.get(name) is some(pupil) { return pupil.history }
  @leavers.by_name.get(name)?.history else History.new()
}

// The number of the last item that was served under a name, whether or not it's enrolled.
pub spec fn School.last_number_of(self, name: Name) -> Int {
  if @pupils.get(name) is some(pupil) { return pupil.served_count }
  @leavers.by_name.get(name)?.served_count else 0
}

// Time hasn't gone back, and no cooldown window has been cut short, not even a removed pupil's.
pub spec fn School.keeps_windows(self, earlier: School) -> Bool {
  @clock.now >= earlier.clock.now and every name: Name {
    @history_of(name).remembers(earlier.history_of(name), @clock.now)
  }
}

// No item number is used again, and an item that was closed or whose pupil was removed stays
// closed.
pub spec fn School.reopens_no_item(self, earlier: School) -> Bool {
  every name: Name {
    open_item = @pupils.get(name)?.open_item
    @last_number_of(name) >= earlier.last_number_of(name)
      and (@last_number_of(name) > earlier.last_number_of(name)
        or open_item is none
        or open_item == earlier.pupils.get(name)?.open_item)
  }
}

// No pupil has come or gone.
pub spec fn School.keeps_roll(self, earlier: School) -> Bool {
  every name: Name { @pupils.has(name) == earlier.pupils.has(name) }
}

pub spec fn School.keeps_pupils_ratings(self, earlier: School) -> Bool {
  every name, was in earlier.pupils {
    @pupils.get(name) is some(pupil)
      and pupil.rating == was.rating
      and pupil.tally == was.tally
      and identical(pupil.skills, was.skills)
  }
}

pub spec fn School.keeps_steps(self, earlier: School) -> Bool {
  every name, was in earlier.pupils { @pupils.get(name)?.step == was.step }
}

pub spec fn School.keeps_assignments(self, earlier: School) -> Bool {
  every name, was in earlier.pupils {
    @pupils.get(name) is some(pupil) and identical(pupil.assignments, was.assignments)
  }
}

// No pupil is shown as having done more than they had.
pub spec fn School.credits_no_work(self, earlier: School) -> Bool {
  every name, pupil in @pupils {
    every kind, assignment in pupil.assignments.by_kind {
      assignment.tally.right + assignment.tally.wrong == 0
        or earlier.pupils.get(name)?.assignments.by_kind.get(kind) == assignment
    }
  }
}

// No unfinished assignment has gone, changed its count or lost an answer.
pub spec fn School.loses_no_work(self, earlier: School) -> Bool {
  every name, pupil in earlier.pupils {
    every kind, was in pupil.assignments.by_kind {
      was.tally.right + was.tally.wrong == was.count
        or (@pupils.get(name)?.assignments.by_kind.get(kind) is some(assignment)
          and assignment.count == was.count
          and assignment.tally.right >= was.tally.right
          and assignment.tally.wrong >= was.tally.wrong)
    }
  }
}

pub spec fn School.keeps_open_items(self, earlier: School) -> Bool {
  every name, was in earlier.pupils {
    @pupils.get(name) is some(pupil)
      and pupil.open_item == was.open_item
      and pupil.purpose == was.purpose
  }
}

// Every pupil but this one is just as they were, and no other has come or gone.
pub spec fn School.keeps_others(self, earlier: School, name: Name) -> Bool {
  every other: Name {
    other == name or identical(@pupils.get(other), earlier.pupils.get(other))
  }
}

// The range is written out, so that a change to Rating's fails a proof.
pub proof fn ratings_are_in_range(school: School, name: Name, kind: Kind) {
  claim 0 <= school.kinds.of(kind) <= 4000
  claim if school.pupils.get(name) is some(pupil) {
    0 <= pupil.rating <= 4000
      and if pupil.skills.by_kind.get(kind) is some(skill) { 0 <= skill.rating <= 4000 }
  }
}

// So is the limit on an assignment's count.
pub proof fn assignments_are_never_overrun(school: School, name: Name, kind: Kind) {
  claim if school.pupils.get(name)?.assignments.by_kind.get(kind) is some(assignment) {
    assignment.tally.right + assignment.tally.wrong <= assignment.count
      and 1 <= assignment.count <= 100
  }
}
