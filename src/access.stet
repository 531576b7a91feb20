// Who is on a connection, and what they may ask.
import net
import server/auth_throttle
import server/config
import ./protocol { Request }

pub type Role = tablet | teacher

pub type Tokens { tablets: config.Tokens, teachers: config.Tokens }

pub fn tokens_from_env() -> Tokens {
  tablets = config.tokens_from_env("TABLET_TOKENS")
  teachers = config.tokens_from_env("TEACHER_TOKENS")
  if tablets.overlaps(teachers) {
    fail config.invalid("TABLET_TOKENS", "has a token that's also a teacher's")
  }

  Tokens { tablets, teachers }
}

// Checks a connection's first line, which is `TABLET token` or `TEACHER token`.
pub fn sign_in(socket: net.Conn, line: [u8], tokens: Tokens) -> Role? {
  // A role is only given for a token that was found in that role's own list.
  claim if result is some(role) {
    last auth_throttle.verify_token_text(_, _, known) returned :valid(_)
      and identical(known, if role is :teacher { tokens.teachers } else { tokens.tablets })
  }

  match (try line.utf8()).words().list() {
    ["TABLET", token] if is_valid(socket, token, tokens.tablets) => :tablet
    ["TEACHER", token] if is_valid(socket, token, tokens.teachers) => :teacher
    else => none
  }
}

fn is_valid(socket: net.Conn, token: Str, tokens: config.Tokens) -> Bool {
  auth_throttle.verify_token_text(socket, token, tokens) is :valid(_)
}

pub fn Role.may_send(self, request: Request) -> Bool {
  match request {
    :command(:next(_, _, _) | :answer(_, _, _)) => true
    :command(:enroll(_) | :reset(_) | :remove(_) | :assign(_, _, _) | :unassign(_, _))
      | :query(_) => self is :teacher
    :command(:stop(_)) => false
  }
}
