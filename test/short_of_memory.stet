// Fills the built server's memory with a school of 3,000, and checks that its assignments are still
// listed, and that it's saved and opens again.
import ./driver { ask, check_that }

const pupil_count = 3000

fn main() {
  driver.with_limited_school("128M", school => {
    server = school.start()
    driver.enroll_with_work(school.port, pupil_count)
    check_that(not driver.serve_to_each(school.port, pupil_count, 1000), "the memory is filled")
    listing = ask(school.port, "ASSIGNMENTS\n", 48_001)
    check_that(listing[0] == "OK 48000" and listing.size == 48_001, "every assignment is listed")
    school.stop(server)

    restarted = school.start()
    check_that(ask(school.port, "PUPILS\n", pupil_count + 1)[0] == "OK 3000", "the school opens")
    school.stop(restarted)
  })
}
