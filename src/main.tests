// Stopping and starting the server, and its data folder. The scenes for each rule are in scenes/.
import server/scenarios { checkpoint, send_sigterm, set_disk_fault }
import ./scenes/scene {
  ask_for_item, do_item, restart, send, sign_in_teacher, start_again, with_ann, with_server,
}

with scenarios

test "a shutdown doesn't wait for an idle client" {
  with_server(() => {
    sign_in_teacher("client")
    expect send("client", "ENROLL ann") == "OK"
    since = checkpoint()
    send_sigterm()
    expect since.exit_codes() == [0]
    expect checkpoint().at - since.at < 1000
  })
}

test "a shutdown ends, and loses nothing, even if the disk is full or slow" {
  with_ann(() => {
    set_disk_fault(each(:full, :slow(3s)))
    since = checkpoint()
    send_sigterm()
    expect since.exit_codes() == [0]
    expect checkpoint().at - since.at < 30_000

    set_disk_fault(:ok)
    start_again()
    expect send("teacher", "PUPILS") == "OK 1\nann 2000"
  })
}

test "each data folder holds a school of its own" {
  with_ann(() => {
    start_again(["--listen", "127.0.0.1:8090", "--data", "other"])
    expect send("teacher", "PUPILS") == "OK 0"

    start_again(["--listen", "127.0.0.1:8090", "--data", "data"])
    expect send("teacher", "PUPILS") == "OK 1\nann 2000"
  })
}

test "a second server on the same data folder exits, and the first carries on" {
  with_ann(() => {
    _ = do_item("ann", known: [])
    report = send("teacher", "RATINGS ann")
    expect scenarios.run_command("--listen 127.0.0.1:8091 --data data").exit_code == 3
    expect send("teacher", "RATINGS ann") == report
  })
}

test "every report is the same after a restart, from a snapshot or from the log" {
  with_ann(() => {
    for _ in 0..5 { _ = do_item("ann", known: []) }
    open = ask_for_item("ann")
    requests = ["PUPILS", "TYPES", "RATINGS ann", "WEAKEST ann"]
    reports = requests.map(request => send("teacher", request))

    restart(each(:shutdown, :power_failure))
    expect requests.map(request => send("teacher", request)) == reports
    expect send("tablet", "ANSWER ann 6 {open.answer}").starts_with("OK right")
  })
}
