import ./test_snapshot

const morning = Moment.from_seconds(1_800_000_000)

test "a school holds 10,000 pupils, and no more" {
  var school = School.new()
  for number in 0..10_000 { school.enroll("pupil-{number}") }

  expect school.enroll("ann") fails :full
  expect school.enroll("pupil-0") fails :exists

  school.remove("pupil-0")
  school.enroll("ann")
  expect school.enroll("pupil-0") fails :full
}

test "a pupil who has had every item that suits them is told to wait" {
  var school = School.new()
  school.enroll("ann")
  at_start = Reading { start_date: morning, uptime: 0s }
  var served = 0
  loop {
    item = school.serve("ann", at_start, served) catch :wait { break }
    _ = school.answer("ann", item.number, -1)
    served += 1
  }

  // Having got everything wrong, she has been through the easiest type, and is given no hard one.
  questions = school.pupils["ann"].history.cooling_until.keys()
  expect Kind.add_to_10.items().all(item => questions.has(item.question))
  expect questions.all(question => question.operation is :add | :subtract)
  expect school.serve("ann", Reading { ..at_start, uptime: 10m }, 0).number == served + 1
}

test "a removed pupil's windows are kept until the last has ended, and their item number for good" {
  var school = School.new()
  for name in ["ann", "bo", "typo"] { school.enroll(name) }

  // ann's first window is the one that ends last.
  for kind in [Kind.long_multiplication, :add_to_10] {
    school.assign(Set.of(["ann"]), kind, 1)
    served = school.serve("ann", Reading { start_date: morning, uptime: 0s }, 0)
    _ = school.answer("ann", served.number, -1)
  }

  school.remove("ann")
  (uptime, windows_left) = each((24h - 1us, 2), (24h, 0))
  later = Reading { start_date: morning, uptime }
  _ = school.serve("bo", later, 0)
  school.remove("typo")
  expect school.leavers.by_name.keys() == ["ann"]
  expect school.leavers.by_name["ann"].history.cooling_until.size == windows_left

  school.enroll("ann")
  expect school.leavers.by_name.is_empty()
  expect school.serve("ann", later, 0).number == 3
}

type Action =
  | practice(count: u8, is_right: Bool)
  | reset
  | remove_and_enroll
  | pass_time(seconds: u8)
  | restart

type Turn { is_ann: Bool, action: Action }

test "whatever pupils and teachers do, no item comes back early" (turns: List<Turn>) {
  var school = School.new(), uptime = 0s, seed = 0, last_served = Map<(Text, Text), Duration>()
  for name in ["ann", "bo"] { school.enroll(name) }

  for turn in turns {
    name = if turn.is_ann { "ann" } else { "bo" }
    match turn.action {
      :practice(count, is_right) => for _ in 0..count % 32 {
        seed += 1
        served = school.serve(name, Reading { start_date: morning, uptime }, seed) catch :wait {
          break
        }

        if last_served.put((name, "{served.item.question}"), uptime) is some(earlier) {
          expect uptime - earlier >= history.cooldown(served.item.kind)
        }

        _ = school.answer(name, served.number, if is_right { served.item.answer } else { -1 })
      }
      :reset => school.reset(name)
      :remove_and_enroll => {
        school.remove(name)
        school.enroll(name)
      }
      :pass_time(seconds) => uptime += 1s * seconds
      :restart => {
        opened = test_snapshot.saved_and_opened(school)
        expect opened == school
        school = opened
      }
    }
  }
}
