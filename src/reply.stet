// What the server sends for one request.
must only panic explicitly

// Each line gets its end as it's added, so a long listing can be sent without being copied again.
pub type Reply { pub readonly text: Text = "" }

pub fn Reply.line(line: Str) -> Reply {
  var reply = Reply {}
  reply.add_line(line)
  reply
}

pub fn Reply.ok() -> Reply { Reply.line("OK") }

pub fn Reply.listing(lines: [Text]) -> Reply {
  var reply = Reply.begin_listing(lines.size)
  for line in lines { reply.add_line(line) }

  reply
}

// Returns a listing's first line, with room for this many more bytes. The caller adds the rest.
pub fn Reply.begin_listing(line_count: i128, capacity: Size = 0) -> Reply {
  var reply = Reply.line("OK {line_count}")
  reply.text.reserve(capacity)
  reply
}

pub fn Reply.add_line(edit self, line: Str) {
  @text.add(line)
  @text.push('\n')
}
