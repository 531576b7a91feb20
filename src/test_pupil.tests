// Reads the server's replies as a client would, with none of the server's code.

pub data SeenItem { number: Int, kind: Text, question: Text, answer: Int }

pub fn number(word: Str) -> Int { word.to_int() else panic("not a number") }

// Reads a reply to NEXT, and works out the answer.
pub fn read_item(reply: Str) -> SeenItem {
  ["OK", item_number, kind, left, sign, right] = reply.words().list() else panic("not an item")
  answer = match sign {
    "+" => number(left) + number(right)
    "-" => number(left) - number(right)
    "x" => number(left) * number(right)
    "/" => number(left) / number(right)
    else => panic("not an operation")
  }

  SeenItem { number: number(item_number), kind, question: "{left} {sign} {right}", answer }
}

// Reads a listing whose lines each begin with a name and a rating.
pub fn ratings(reply: Str) -> Map<Text, Int> {
  lines = reply.lines()
  expect lines[0] == "OK {lines.size - 1}"
  Map.of(lines[1..], line => {
    words = line.words().list()
    ("{words[0]}", number(words[1]))
  })
}
