// A class works at the real server all at once, each pupil on a simulated socket of their own.
import fake_net
import random
import system { FakeDisk, FakeEnv }
import test_peers { Client, with_peers }
import server/fakes { FakeSignal }
import ./items { Kind }
import ./main
import ./test_pupil { SeenItem, number }

const token = "0123456789abcdef"
const items_each = 120

fn environment() -> FakeEnv {
  FakeEnv {
    vars: Map.of_pairs([("TEACHER_TOKENS", "jones:a{token}"), ("TABLET_TOKENS", "room:b{token}")]),
    arguments: ["--listen", "127.0.0.1:8090"],
    trusts_arguments: true,
  }
}

with fake_net, Env = environment(), Fs, Disk, FileInfo, FileControl = FakeDisk.new()
with Signal = FakeSignal { at_ms: 21m.ms() }

// A scripted pupil gets the first `known` types right, apart from slips, and guesses at the rest.
type Learner {
  known: Int,
  rating: Int = 2000,
  item: SeenItem? = none,
  was_right: Bool = false,
  last_seen_ms: Map<Text, Int> = Map(),
  levels: List<Int> = [],  // The position of each item's type.
}

// Checks a reply, and returns the next request, if there is one.
fn Learner.hear(edit self, name: Str, reply: Str, at_ms: Int, edit rng: random.Rng) -> Text? {
  match reply.words().list() {
    ["OK"] => "NEXT {name}"
    ["OK", "right" | "wrong", answer, change, rating] => {
      expect reply.starts_with("OK right") == @was_right and number(answer) == @item?.answer
      expect if @was_right { number(change) >= 0 } else { number(change) <= 0 }
      @rating += number(change)
      expect number(rating) == @rating
      if @levels.size < items_each { "NEXT {name}" } else { none }
    }
    else => {
      item = test_pupil.read_item(reply)
      if @last_seen_ms.put(item.question, at_ms) is some(earlier) {
        expect at_ms - earlier >= 5 * 60_000
      }

      level = Int(Kind.from_name(item.kind) else panic("not a type"))
      @levels.push(level)
      @was_right = rng.chance(if level < @known { 0.95 } else { 0.1 })
      given = if @was_right { item.answer } else { item.answer + 1 }
      @item = item
      "ANSWER {name} {item.number} {given}"
    }
  }
}

fn client(name: Str, after_ms: Int, lines: Str) -> Client {
  Client {
    name,
    steps: [test_peers.Step { after_ms, action: :dial(8090) }, test_peers.send(0, lines)],
  }
}

test "in one lesson each pupil finds their level, and no point is made or lost" {
  set_time_limit(120s)

  // The simulated process has room for only six connections. test/run.stet has a whole school.
  var class = Map.of([2, 6, 10, 14], known => ("knows-{known}", Learner { known }))
  var rng = random.new(1), report = ""
  enrollments = class.map((name, _) => "ENROLL {name}\n").join("")
  clients = class.map((name, _) => client(name, 2000, "TABLET b{token}\n")) + [
    client("before", 100, "TEACHER a{token}\n{enrollments}"),
    client("after", 20 * 60_000, "TEACHER a{token}\nTYPES\n"),
  ]

  outcome = with_peers(
    22m,
    [],
    clients,
    (event, received) => {
      var steps = List<test_peers.Step>()
      while test_peers.read_line(edit received) is some(line) {
        reply = line.utf8_lossy()
        if event.peer == "after" and reply != "OK" { report.add("{reply}\n") }
        edit learner = class.get(event.peer) else continue
        request = learner.hear(event.peer, reply, event.at_ms, edit rng) else continue
        steps.push(test_peers.send(3000, "{request}\n"))
      }

      steps
    },
    () => main.main(),
  )
  expect outcome.unfinished_steps.is_empty()

  learners = class.values()
  for learner in learners {
    expect learner.levels.size == items_each

    // By the end, their items are on average within two types of the hardest that they know.
    expect (learner.levels.last_items(30).sum() - 30 * (learner.known - 1)).abs() <= 30 * 2
  }

  expect learners.map(learner => learner.rating).is_sorted()
  first_kind_total = 16 * (1500 + 3000) / 2
  expect learners.sum(learner => learner.rating - 2000)
    == first_kind_total - test_pupil.ratings(report).values().sum()
}

test "a tablet that finds the server full is told so, and takes no other's place" {
  clients = List.filled_by(8, i => client("{i}", 1000 + 10_000 * i, "TABLET b{token}\n"))
  var heard = Map<Text, List<Text>>()
  _ = with_peers(
    22m,
    [],
    clients,
    (event, received) => {
      var steps = List<test_peers.Step>()
      while test_peers.read_line(edit received) is some(line) {
        reply = line.utf8_lossy()
        heard.get_or_insert(event.peer, []).push(reply)
        if reply == "OK" { steps.push(test_peers.send(100_000, "NEXT nobody\n")) }
      }

      steps
    },
    () => main.main(),
  )

  for i in 0..6 { expect heard["{i}"] == ["OK", "ERR missing"] }
  for i in 6..8 { expect heard["{i}"] == ["ERR busy"] }
}
