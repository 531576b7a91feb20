// Schools that earlier builds saved still open.
import server/scenarios
import ./scene { connect, do_item, every_type, restart, send, with_files }

with scenarios

// The last build without steps saved these schools of 30 at a shutdown, and gave these reports. In
// the first, they'd taken turns at 40 items, and got only add_to_10 right. In the second, each in
// turn had answered up to 300, and got only the first four types wrong.
const stuck_school = embed "../old_schools/stuck/"
const spoiled_school = embed "../old_schools/spoiled/"

fn with_old_school(files: [(Str, [u8])], scene: fn()) {
  paths = files.map(((name, _)) => "data/{name}")
  with_files(List.filled_by(files.size, at => (paths[at][..], files[at].1)), () => {
    connect()
    var requests: List<Text> = ["PUPILS", "TYPES", "ASSIGNMENTS"]
    for index in 0..30 {
      requests += ["RATINGS pupil-{index}", "WEAKEST pupil-{index}"]
    }

    expect requests.map(request => "{send("teacher", request)}\n").join("")
      == scenarios.read_file("data/reports.txt")
    scene()
  })
}

test "a class that an earlier build left stuck starts at the first step, and moves on" {
  with_old_school(stuck_school, () => {
    known = every_type()
    for _ in 0..3 {
      expect do_item("pupil-0", known) is "add_to_10" | "subtract_to_10"
    }

    // The pupils aren't placed again.
    restart(each(:shutdown, :kill))
    for _ in 0..3 { _ = do_item("pupil-0", known) }
    expect do_item("pupil-0", known) is "subtract_to_10" | "add_to_20" | "subtract_to_20"
  })
}

test "where an earlier build's ratings were spoiled, a beginner soon gets an item they can do" {
  with_old_school(spoiled_school, () => {
    expect send("teacher", "ENROLL ann") == "OK"
    known: List<Text> = ["add_to_10", "subtract_to_10"]
    expect List.filled_by(4, _ => do_item("ann", known)).any(kind => known.has(kind))
  })
}
