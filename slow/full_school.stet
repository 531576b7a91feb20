// Runs the built server at its limits, with the memory that README.md gives. It takes a few
// minutes:
//
//     stet build && PROGRAM=tmp/main PORT=7001 stet run slow/full_school.stet
import ../test/driver { check_that }
import ../test/large_school { with_school }

fn main() {
  with_school("2G", pupil_count: 10_000, (edit school) => {
    check_that(school.serve_to_each(1000), "every pupil is filled")
    school.reopen(:shutdown)
    school.check_that_every_assignment_is_listed()
  })
}
