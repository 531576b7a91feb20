// Fills the built server's memory with a school of 3,000, and checks that its assignments are still
// listed, and that it's saved and opens again.
import ./driver { check_that }
import ./large_school { with_school }

fn main() {
  with_school("128M", pupil_count: 3000, (edit school) => {
    check_that(not school.serve_to_each(1000), "the memory is filled")
    school.check_that_every_assignment_is_listed()
    school.reopen(:shutdown)
  })
}
