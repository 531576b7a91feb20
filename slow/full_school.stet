// Runs the built server at its limits, with the memory that README.md gives. It takes a few
// minutes:
//
//     stet build && PROGRAM=tmp/main PORT=7001 stet run slow/full_school.stet
import ../test/driver { ask, check_that }

const memory = "2G"
const pupil_count = 10_000

fn main() {
  driver.with_limited_school(memory, school => {
    server = school.start()
    driver.enroll_with_work(school.port, pupil_count)
    check_that(driver.serve_to_each(school.port, pupil_count, 1000), "every pupil is filled")
    school.stop(server)

    restarted = school.start()
    check_that(ask(school.port, "PUPILS\n", 10_001)[0] == "OK 10000", "every pupil is listed")
    check_that(
      ask(school.port, "ASSIGNMENTS\n", 160_001)[0] == "OK 160000",
      "every assignment is listed",
    )
    school.stop(restarted)
  })
}
