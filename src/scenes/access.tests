// Which tokens the server accepts, and what each role may ask.
import json
import server/scenarios { checkpoint, send_sigterm, start, write_bytes }
import ./scene {
  connect, do_item, send, sign_in_tablet, sign_in_teacher, tablet_token, teacher_token, with_ann,
  with_server,
}

with scenarios

test "a connection that doesn't begin with the right token is closed" {
  with_server(() => {
    since = checkpoint()
    line =
      each("PUPILS", "", "TEACHER", "TEACHER x", "TEACHER {tablet_token}", "TABLET {teacher_token}")
    reply = write_bytes("stranger", "{line}\nENROLL ann\n", 1s)
    expect reply.bytes() == "ERR token\n"
    expect reply.is_closed()
    for token in [teacher_token, tablet_token] { expect not since.was_logged(token) }

    sign_in_teacher("teacher")
    expect send("teacher", "PUPILS") == "OK 0"
  })
}

test "a tablet can't make a teacher's requests" {
  with_server(() => {
    sign_in_tablet("tablet")
    for request in ["ENROLL ann", "RESET ann", "PUPILS", "TYPES", "RATINGS ann", "WEAKEST ann"] {
      expect send("tablet", request) == "ERR denied"
    }
  })
}

test "a request that's denied changes nothing, and doesn't say whether the pupil exists" {
  with_ann(() => {
    _ = do_item("ann", known: [])
    reports = ["PUPILS", "RATINGS ann"].map(request => send("teacher", request))
    for verb in ["ENROLL", "RESET", "REMOVE", "RATINGS", "WEAKEST"] {
      for name in ["ann", "bo"] { expect send("tablet", "{verb} {name}") == "ERR denied" }
    }

    expect ["PUPILS", "RATINGS ann"].map(request => send("teacher", request)) == reports
  })
}

test "a tablet can't set, remove or see assignments, or learn from them whether a pupil exists" {
  with_ann(() => {
    expect send("teacher", "ASSIGN ann tables_to_5 10") == "OK"
    for name in ["ann", "bo"] {
      for request in [
        "ASSIGN {name} add_to_10 5",
        "UNASSIGN {name} tables_to_5",
        "ASSIGNMENTS {name}",
        "ASSIGNMENTS",
      ] {
        expect send("tablet", request) == "ERR denied"
      }
    }

    expect send("teacher", "ASSIGNMENTS") == "OK 1\nann tables_to_5 10 0 0"
  })
}

test "a tablet's malformed request is bad, even if it would be denied" {
  with_ann(() => {
    for request in ["ASSIGN ann fractions 5", "RATINGS Ann", "PUPILS ann"] {
      expect send("tablet", request) == "ERR bad"
    }

    expect send("tablet", "ASSIGN ann add_to_10 5") == "ERR denied"
  })
}

test "a token is never logged or saved" {
  with_server(() => {
    since = checkpoint()
    connect()
    expect send("teacher", "ENROLL ann") == "OK"
    _ = do_item("ann", known: [])
    expect send("tablet", "TEACHER {teacher_token}") == "ERR unknown"
    send_sigterm()
    for token in [teacher_token, tablet_token] {
      expect since.places_reached(token).is_empty() and scenarios.count_files_containing(token) == 0
    }
  })
}

test "the server won't start if a tablet's token is also a teacher's" {
  with_server(() => {
    send_sigterm()
    since = checkpoint()
    start(["TABLET_TOKENS=room-1:{teacher_token}"])
    expect since.exit_codes() == [2]
  })
}

test "the server won't start with a token that can't sign in, and says why without showing it" {
  with_server(() => {
    list = each("TEACHER_TOKENS", "TABLET_TOKENS")
    (token, reason) =
      each(("correct horse battery staple", "one word"), ("x".repeat(249), "248 bytes"))
    send_sigterm()
    since = checkpoint()
    start(["{list}=jones:{token}"])
    expect since.exit_codes() == [2]
    expect since.log_lines().any(line => line.contains(list) and line.contains(reason))
    expect since.places_reached(token).is_empty()
  })
}

test "a teacher's token may have 248 bytes" {
  with_server(() => {
    start(["TEACHER_TOKENS=jones:{"x".repeat(248)}"])
    expect send("teacher", "TEACHER {"x".repeat(248)}") == "OK"
  })
}

table TokenPiece | spelling: Str {
  letter         | "x"
  accent         | "é"
  colon          | ":"
  backslash      | "\\"
  space          | " "
  tab            | "\t"
}

type TokenPieces = List<TokenPiece> where it.size <= 4

test "the server starts just if each token is one word that fits, and each then signs in" (
  pieces: TokenPieces,
  is_long: Bool,
) {
  set_time_limit(120s)
  token =
    "t".repeat(if is_long { 245 } else { 16 }) + pieces.map(piece => piece.spelling).join("") + "t"
  (role, other) = each(("TEACHER", teacher_token), ("TABLET", tablet_token))
  list = each(
    "Ms Jones:{token},smith:{other}",
    "Ms Jones:{other},smith:{token}",
    " " + json.encode(Map<Text, Text>.of_pairs([(other, "Ms Jones"), (token, "smith")])),
  )
  with_server(() => {
    send_sigterm()
    since = checkpoint()
    start(["{role}_TOKENS={list}"])
    if token.size <= 248 and not pieces.any(piece => piece is :space | :tab) {
      expect send("client", "{role} {token}") == "OK"
    } else {
      expect since.exit_codes() == [2] and since.was_logged("{role}_TOKENS")
    }

    expect not since.was_logged(token)
  })
}
