// Who is on a connection, and what they may ask.
import json
import net
import settings
import server/auth_throttle
import server/config
import ./protocol { Request }

pub const max_sign_in_size = 256

// The longer sign-in has to hold it.
const max_token_size = max_sign_in_size - "TEACHER ".size

pub type Role = tablet | teacher

pub type Tokens { tablets: config.Tokens, teachers: config.Tokens }

pub fn tokens_from_env() -> Tokens {
  tablets = read_tokens("TABLET_TOKENS")
  teachers = read_tokens("TEACHER_TOKENS")
  if tablets.overlaps(teachers) {
    fail config.invalid("TABLET_TOKENS", "has a token that's also a teacher's")
  }

  Tokens { tablets, teachers }
}

// A config.Tokens doesn't show its tokens, so they're checked in the variable itself.
fn read_tokens(variable: Literal) -> config.Tokens {
  tokens = config.tokens_from_env(variable)
  list = settings.secret(variable) else fail config.invalid(variable, "isn't set")
  listed = tokens_in(list.expose()) else fail config.invalid(variable, "can't be read")
  for token in listed {
    if token.words().count() != 1 {
      fail config.invalid(variable, "has a token that isn't one word, so it can't sign in")
    }

    if token.size > max_token_size {
      fail config.invalid(
        variable,
        "has a token of over {max_token_size} bytes, so it can't sign in",
      )
    }
  }

  tokens
}

// A list is either `name:token` pairs, or a JSON object from tokens to names.
fn tokens_in(list: Str) -> List<Text>? {
  if list.trim_start().starts_with("\{") {
    return (try json.try_decode<Map<Text, Text>>(list)).keys()
  }

  list.split(',').filter_map(pair => pair.cut(':').1.map(token => "{token}"))
}

// Checks a connection's first line, which is `TABLET token` or `TEACHER token`.
pub fn sign_in(socket: net.Conn, line: [u8], tokens: Tokens) -> Role? {
  // A role is only given for a token that was found in that role's own list.
  claim if result is some(role) {
    last auth_throttle.verify_token_text(_, _, known) returned :valid(_)
      and identical(known, if role is :teacher { tokens.teachers } else { tokens.tablets })
  }

  match (try line.utf8()).words().list() {
    ["TABLET", token] if is_valid(socket, token, tokens.tablets) => :tablet
    ["TEACHER", token] if is_valid(socket, token, tokens.teachers) => :teacher
    else => none
  }
}

fn is_valid(socket: net.Conn, token: Str, tokens: config.Tokens) -> Bool {
  auth_throttle.verify_token_text(socket, token, tokens) is :valid(_)
}

pub fn Role.may_send(self, request: Request) -> Bool {
  match request {
    :command(:next(_, _, _) | :answer(_, _, _)) => true
    :command(:enroll(_) | :reset(_) | :remove(_) | :assign(_, _, _) | :unassign(_, _))
      | :query(_) => self is :teacher
    :command(:stop(_)) => false
  }
}
