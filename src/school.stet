// All that the server saves, and the ways in which it can change.
import bytes { Bytes }
import ./pupil { Mark, Pupil, Served }
import ./ratings { KindRatings }
import ./refusal { Refusal }
import ./school_clock { Reading, SchoolClock }

const max_pupils = 10_000

pub type Name = Text where is_name(it)

fn is_name(text: Str) -> Bool {
  1 <= text.size <= 32 and text.bytes.all(c => c is 'a'..='z' | '0'..='9' | '-' | '_' | '.')
}

pub type School {
  pub readonly pupils: Map<Name, Pupil> = Map(),
  pub readonly kinds: KindRatings = KindRatings.new(),
  pub readonly clock: SchoolClock = SchoolClock.new(),
}

pub School is Bytes

pub fn School.new() -> School { School {} }

pub fn School.enroll(edit self, name: Name) {
  if @pupils.has(name) { fail Refusal.exists }
  if @pupils.size >= max_pupils { fail Refusal.full }
  @pupils[name] = Pupil.new()
}

pub fn School.serve(edit self, name: Name, reading: Reading, seed: Int) -> Served {
  edit pupil = @pupils.get(name) else fail Refusal.missing
  @clock.advance(reading)
  pupil.serve(@kinds, @clock.now, seed)
}

pub fn School.answer(edit self, name: Name, number: Int, given: Int) -> Mark {
  edit pupil = @pupils.get(name) else fail Refusal.missing
  pupil.answer(edit @kinds, number, given)
}

pub fn School.reset(edit self, name: Name) {
  edit pupil = @pupils.get(name) else fail Refusal.missing
  pupil.reset()
}
