// A plain school, written from README.md and NOTES.md, says what each reply has to be. It sees only
// the lines that a client does, so it also covers the parsing and wording around the proved rules.
import ./test_pupil
import ./test_server { Server }

// `size` is the number of items, or 1000 if there are at least that many.
table ItemType         | window: Duration | size: Int {
  add_to_10            | 5m               | 45
  subtract_to_10       | 5m               | 54
  add_to_20            | 10m              | 90
  subtract_to_20       | 10m              | 90
  add_2_digit          | 24h              | 1000
  subtract_2_digit     | 24h              | 1000
  tables_to_5          | 5m               | 48
  add_carrying         | 24h              | 1000
  subtract_borrowing   | 24h              | 1000
  tables_to_12         | 10m              | 84
  division_facts       | 10m              | 132
  add_3_digit          | 24h              | 1000
  subtract_3_digit     | 24h              | 1000
  short_multiplication | 24h              | 1000
  short_division       | 24h              | 1000
  long_multiplication  | 24h              | 1000
}

type Score { rating: Int, right: Int = 0, wrong: Int = 0 }

// Elo's formula, with the chance in thousandths and the change rounded to a point.
fn Score.points(self, opponent: Int, is_right: Bool) -> Int {
  chance = (1000.0 / (1.0 + F64(10).pow(F64(opponent - @rating) / 400.0))).round()
  surprise = if is_right { 1000.0 - chance } else { -chance }
  stake = max(96 - @right - @wrong, 24)
  (F64(stake) * surprise / 1000.0).round().to_int_clamped(-@rating, 4000 - @rating)
}

fn Score.record(edit self, change: Int, is_right: Bool) {
  @rating += change
  if is_right { @right += 1 } else { @wrong += 1 }
}

fn Score.line(self, label: Str) -> Text { "{label} {@rating} {@right} {@wrong}" }

type SentItem {
  item_type: ItemType,
  question: Text,
  answer: Int,
  at: Duration,
  assignment_id: Int?,
  was_right: Bool? = none,  // This is none unless it has been marked.
}

// No id is used twice. An assignment's progress isn't kept, but is counted from the items sent.
type PlainAssignment { id: Int, item_type: ItemType, count: Int }

type PlainPupil {
  overall: Score = Score { rating: 2000 },
  step: Int = Int(ItemType.subtract_to_20),  // A position in ItemType.
  right_in_a_row: Int = 0,
  by_type: Map<ItemType, Score> = Map(),
  sent: List<SentItem> = [],
  is_last_open: Bool = false,
  assignments: List<PlainAssignment> = [],
}

fn PlainPupil.marked(self, assignment: PlainAssignment, is_right: Bool) -> Int {
  @sent.count(item => item.assignment_id == assignment.id and item.was_right == is_right)
}

fn PlainPupil.unfinished(self) -> List<PlainAssignment> {
  @assignments.filter(each => @marked(each, true) + @marked(each, false) != each.count)
}

type PlainSchool {
  pupils: Map<Text, PlainPupil> = Map(),
  sent_before_removal: Map<Text, List<SentItem>> = Map(),
  ratings: Map<ItemType, Int> = Map.of(ItemType.all, each => (each, 1500 + 100 * Int(each))),
  now: Duration = 0s,
  last_assignment_id: Int = 0,
  has_run_out: Bool = false,  // These two show that a test got as far as each kind of wait.
  has_met_quota: Bool = false,
}

fn PlainSchool.enroll(edit self, name: Str) -> Text {
  if @pupils.has(name) { return "ERR exists" }
  @pupils[name] = PlainPupil { sent: @sent_before_removal.get(name) else [] }
  "OK"
}

fn PlainSchool.remove(edit self, name: Str) -> Text {
  pupil = @pupils.swap_remove(name) else return "ERR missing"
  @sent_before_removal[name] = pupil.sent
  "OK"
}

fn PlainSchool.reset(edit self, name: Str) -> Text {
  edit pupil = @pupils.get(name) else return "ERR missing"
  pupil = PlainPupil { sent: pupil.sent }
  "OK"
}

fn PlainSchool.assign(edit self, names: [Text], item_type: ItemType, count: Int) -> Text {
  if names.is_empty() or Set.of(names).size < names.size or count < 1 or count > 100 {
    return "ERR bad"
  }

  if names.any(name => not @pupils.has(name)) { return "ERR missing" }
  if names.any(name => @pupils[name].unfinished().any(each => each.item_type == item_type)) {
    return "ERR exists"
  }

  for name in names {
    @last_assignment_id += 1
    _ = @unassign(name, item_type)
    @pupils[name].assignments.push(PlainAssignment { id: @last_assignment_id, item_type, count })
  }

  "OK"
}

fn PlainSchool.unassign(edit self, name: Str, item_type: ItemType) -> Text {
  edit pupil = @pupils.get(name) else return "ERR missing"
  at = pupil.assignments.find_where(each => each.item_type == item_type) else return "ERR missing"
  _ = pupil.assignments.remove(at)
  "OK"
}

fn PlainPupil.assignment_lines(self, name: Str) -> List<Text> {
  @assignments.map(each => {
    "{name} {each.item_type.name} {each.count} {@marked(each, true)} {@marked(each, false)}"
  })
}

// Items are random, so this checks the reply to NEXT and doesn't predict it.
fn PlainSchool.check_next(edit self, name: Str, reply: Str) {
  edit pupil = @pupils.get(name) else {
    expect reply == "ERR missing"
    return
  }

  distances = ItemType.all.map(each => (pupil.overall.rating - 200 - @ratings[each]).abs())
  near = ItemType.all.filter(each => (Int(each) - pupil.step).abs() <= 1)
  suitable = near.filter(each => {
    near.all(other => distances[Int(each)] <= distances[Int(other)] + 150)
  })

  cooling = pupil.sent.filter(item => @now - item.at < item.item_type.window)
  free = ItemType.all.filter(each => cooling.count(item => item.item_type == each) < each.size)
  assignment = pupil.unfinished().filter(each => free.has(each.item_type)).first()
  allowed: List<ItemType> = if assignment is some(oldest) { [oldest.item_type] } else { suitable }
  is_used_up = not allowed.any(each => free.has(each))
  expect (reply == "ERR wait") == (is_used_up or cooling.size == 1000)
  if is_used_up { @has_run_out = true }
  if cooling.size == 1000 { @has_met_quota = true }
  if reply == "ERR wait" { return }

  seen = test_pupil.read_item(reply)
  item_type = ItemType.from_name(seen.kind) else panic("not a type")
  expect allowed.has(item_type) and seen.number == pupil.sent.size + 1
  expect cooling.all(item => item.question != seen.question)
  pupil.sent.push(SentItem {
    item_type,
    question: seen.question,
    answer: seen.answer,
    at: @now,
    assignment_id: assignment?.id,
  })

  pupil.is_last_open = true
}

fn PlainSchool.answer(edit self, name: Str, number: Int, given: Int) -> Text {
  edit pupil = @pupils.get(name) else return "ERR missing"
  if not pupil.is_last_open or number != pupil.sent.size { return "ERR stale" }
  pupil.is_last_open = false

  edit item = pupil.sent[number - 1]
  is_right = given == item.answer
  item.was_right = is_right
  opponent = @ratings[item.item_type]
  edit in_type = pupil.by_type.get_or_insert(item.item_type, Score { rating: pupil.overall.rating })
  in_type.record(in_type.points(opponent, is_right), is_right)

  verdict = "OK {if is_right { "right" } else { "wrong" }} {item.answer}"
  if item.assignment_id is not none { return "{verdict} 0 {pupil.overall.rating}" }

  pupil.right_in_a_row = if is_right { pupil.right_in_a_row + 1 } else { 0 }
  if pupil.right_in_a_row == 3 {
    pupil.step = min(pupil.step + 1, 15)
    pupil.right_in_a_row = 0
  }

  if not is_right { pupil.step = max(pupil.step - 1, 0) }

  change = pupil.overall.points(opponent, is_right).clamp(opponent - 4000, opponent)
  pupil.overall.record(change, is_right)
  @ratings[item.item_type] = opponent - change
  "{verdict} {change} {pupil.overall.rating}"
}

fn listing(lines: List<Text>) -> Text { (["OK {lines.size}"] + lines).join("\n") }

fn PlainSchool.check_reports(self, edit server: Server) {
  expect server.send("PUPILS")
    == listing(@pupils.keys().sorted().map(name => "{name} {@pupils[name].overall.rating}"))
  expect server.send("TYPES")
    == listing(ItemType.all.map(each => "{each.name} {@ratings[each]} {each.window.seconds()}"))
  expect server.send("ASSIGNMENTS")
    == listing(@pupils.keys().sorted().flat_map(name => @pupils[name].assignment_lines(name)))

  for name in @sent_before_removal.keys().filter(name => not @pupils.has(name)) {
    for report in ["RATINGS", "WEAKEST", "ASSIGNMENTS"] {
      expect server.send("{report} {name}") == "ERR missing"
    }
  }

  for name, pupil in @pupils {
    expect server.send("ASSIGNMENTS {name}") == listing(pupil.assignment_lines(name))

    answered = ItemType.all.filter(each => pupil.by_type.has(each))
    lines = answered.map(each => pupil.by_type[each].line(each.name))
    expect server.send("RATINGS {name}") == listing([pupil.overall.line("overall")] + lines)

    weakest = answered
      .filter(each => pupil.by_type[each].wrong > 0)
      .sorted_by(each => pupil.by_type[each].rating - @ratings[each])
    expect server.send("WEAKEST {name}")
      == listing(weakest.first_items(3).map(each => pupil.by_type[each].line(each.name)))
  }
}

type Who = ann | bo | cy  // cy isn't enrolled at first.

type Group = List<Who> where it.size <= 3

type Action =
  | enroll(Who)
  | reset(Who)
  | remove(Who)
  | assign(Group, ItemType, count: u8)
  | unassign(Who, ItemType)
  | next(Who)
  | answer(Who, is_late: Bool, is_right: Bool)
  | practice(Who, count: u8, wrong_in_four: u8)
  | pass_time(seconds: u16)
  | restart(after_minutes: u16)

// Takes an action in both schools.
fn PlainSchool.act(edit self, edit server: Server, action: Action) {
  match action {
    :enroll(who) => expect server.send("ENROLL {who.name}") == @enroll(who.name)
    :reset(who) => expect server.send("RESET {who.name}") == @reset(who.name)
    :remove(who) => expect server.send("REMOVE {who.name}") == @remove(who.name)
    :assign(group, item_type, count) => {
      names = group.map(who => "{who.name}")
      expect server.send("ASSIGN {names.join(",")} {item_type.name} {count}")
        == @assign(names, item_type, count)
    }
    :unassign(who, item_type) =>
      expect server.send("UNASSIGN {who.name} {item_type.name}") == @unassign(who.name, item_type)
    :next(who) => @check_next(who.name, server.send("NEXT {who.name}"))
    :answer(who, is_late, is_right) => {
      number = (@pupils.get(who.name)?.sent.size else 0) - (if is_late { 1 } else { 0 })
      correct = @pupils.get(who.name)?.sent.last()?.answer else 0
      given = if is_right { correct } else { correct + 1 }
      expect server.send("ANSWER {who.name} {number} {given}") == @answer(who.name, number, given)
    }
    :practice(who, count, wrong_in_four) => for turn in 0..Int(count) {
      @act(edit server, :next(who))
      @act(edit server, :answer(who, false, turn % 4 >= wrong_in_four % 5))
    }
    :pass_time(seconds) => {
      @now += 1s * seconds
      server.pass_time(1s * seconds)
    }
    :restart(after_minutes) => {
      @now += 1m * after_minutes
      server.restart(1m * after_minutes)
    }
  }
}

fn play(actions: [Action], seed: Int) -> PlainSchool {
  var server = Server.new(seed), plain = PlainSchool {}
  for action in [Action.enroll(:bo), :enroll(:ann)] + actions {
    plain.act(edit server, action)
    plain.check_reports(edit server)
  }

  plain
}

type Actions = List<Action> where it.size <= 16

test "every reply agrees with a plain school's" (actions: Actions, seed: u32) {
  _ = play(actions, seed)
}

test "over two long days, they agree on every type, on waiting and on the quota" {
  day: List<Action> = [
    :practice(:ann, 250, 0),
    :practice(:ann, 16, 4),
    :practice(:bo, 250, 4),
    :pass_time(299),
    :practice(:bo, 10, 4),
    :pass_time(1),
    :practice(:bo, 250, 1),
    :restart(10),
  ]
    + List.filled(5, Action.practice(:ann, 250, 0))
    + [:reset(:bo), :restart(24 * 60)]

  plain = play(day + day, 1)
  expect plain.has_run_out and plain.has_met_quota
  expect ItemType.all.all(
    each => plain.pupils.any((_, pupil) => pupil.sent.any(item => item.item_type == each))
  )
}

// Actions that are drawn freely seldom meet in one type, so these keep to two: one that suits a new
// pupil, and one that doesn't. Every run of four is tried, from an open item that's assigned.
test "they agree on every short mix of setting, removing and doing assignments" {
  set_time_limit(120s)
  choices: List<Action> = [
    :assign([:ann], :add_to_20, 1),
    :assign([:bo, :ann], :short_division, 2),
    :unassign(:ann, :add_to_20),
    :unassign(:ann, :short_division),
    :next(:ann),
    :answer(:ann, false, true),
    :reset(:ann),
  ]

  opening: List<Action> = [:assign([:ann], :add_to_20, 1), :next(:ann)]
  mix = List.filled_by(4, _ => each(choices))
  _ = play(opening + mix + [:restart(0), :answer(:ann, false, false), :practice(:ann, 4, 2)], 1)
}

test "they agree when assigned types run out, come back and meet the quota" {
  actions: List<Action> = [
    :assign([:ann, :bo], :add_to_10, 100),
    :assign([:ann], :tables_to_5, 50),
    :practice(:ann, 100, 1),
    :pass_time(299),
    :practice(:ann, 5, 1),
    :pass_time(1),
    :practice(:ann, 50, 1),
    :restart(5),
    :practice(:ann, 20, 1),
  ]
  drill: List<Action> = [:assign([:bo], :long_multiplication, 100), :practice(:bo, 100, 2)]

  plain = play(actions + List.filled(11, drill).join([]), 1)
  expect plain.pupils["ann"].unfinished().is_empty()
  expect plain.has_met_quota and not plain.pupils["bo"].unfinished().is_empty()
}

test "an assigned item stays open, and still counts, after its pupil is told to wait" {
  actions = [Action.assign([:bo], :short_division, 1)] + List.filled(1001, Action.next(:bo))
  plain = play(actions + [:answer(:bo, false, true)], 1)
  expect plain.has_met_quota
  expect plain.pupils["bo"].assignment_lines("bo") == ["bo short_division 1 1 0"]
}

// ann has had every item of an assigned type, and has an item open, and bo has had a few.
test "they agree on every short mix of removing pupils, enrolling them again and passing time" {
  set_time_limit(120s)
  choices: List<Action> = [
    :remove(:ann),
    :remove(:bo),
    :enroll(:ann),
    :answer(:ann, false, true),
    :next(:bo),
    :pass_time(299),
    :restart(5),
  ]

  opening: List<Action> = [
    :assign([:ann, :bo], :add_to_10, 100),
    :practice(:bo, 2, 1),
    :practice(:ann, 44, 1),
    :next(:ann),
  ]
  mix = List.filled_by(4, _ => each(choices))
  ending: List<Action> = [:enroll(:ann), :assign([:ann], :add_to_10, 5), :practice(:ann, 3, 1)]
  _ = play(opening + mix + ending, 1)
}

test "a pupil who is removed and enrolled again is still held to the quota" {
  actions = List.filled(1000, Action.next(:bo)) + [:remove(:bo), :enroll(:bo), :next(:bo)]
  expect play(actions, 1).has_met_quota
}
