fn answer(kind: Kind, left: Int, right: Int) -> Int? { Item.of(kind, left, right)?.answer }

expect answer(:subtract_to_10, 7, 7) == 0
expect answer(:subtract_to_10, 3, 7) is none
expect answer(:add_to_10, 6, 5) is none
expect answer(:add_carrying, 47, 38) == 85
expect answer(:add_carrying, 60, 70) == 130
expect answer(:add_carrying, 41, 38) is none
expect answer(:add_2_digit, 41, 38) == 79
expect answer(:add_2_digit, 45, 35) is none
expect answer(:subtract_borrowing, 52, 38) == 14
expect answer(:subtract_borrowing, 58, 38) is none
expect answer(:subtract_2_digit, 58, 38) == 20
expect answer(:subtract_3_digit, 518, 326) == 192
expect answer(:subtract_3_digit, 538, 326) is none
expect answer(:add_3_digit, 145, 238) == 383
expect answer(:add_3_digit, 170, 250) == 420
expect answer(:add_3_digit, 141, 238) is none
expect answer(:add_3_digit, 545, 455) is none
expect answer(:long_multiplication, 99, 99) == 9801
expect answer(:long_multiplication, 100, 13) is none
expect answer(:short_division, 852, 6) == 142
expect answer(:short_division, 853, 6) is none

test "the small kinds have every item that a teacher would list" {
  expect Kind.add_to_10.items().size == 45
  expect Kind.subtract_to_10.items().size == 54
  expect Kind.add_to_20.items().size == 90
  expect Kind.subtract_to_20.items().size == 90
  expect Kind.tables_to_5.items().size == 4 * 12
  expect Kind.tables_to_12.items().size == 7 * 12
  expect Kind.division_facts.items().size == 11 * 12
}

test "the question that's shown has the item's answer" (kind: Kind, seed: u32) {
  var rng = random.new(seed)
  item = draw(kind, edit rng, _ => true) else panic("every kind has items")
  text = "{item.question}"
  words = text.words().list()
  left = words[0].to_int() else panic("not a number")
  right = words[2].to_int() else panic("not a number")
  expect match words[1] {
    "+" => item.answer - right == left
    "-" => item.answer + right == left
    "x" => item.answer == left * right
    "/" => item.answer * right == left
    else => false
  }
}

test "a draw finds the last item that's allowed, and then none" (seed: u32) {
  var rng = random.new(seed)
  last = Question { left: 144, operation: :divide, right: 12 }
  expect draw(:division_facts, edit rng, question => question == last)?.question == last
  expect draw(:division_facts, edit rng, _ => false) is none
}

test "no item is drawn much more often than another" {
  var rng = random.new(1), counts = Map<Question, Int>()
  for _ in 0..4500 {
    item = draw(:add_to_10, edit rng, _ => true) else panic("every kind has items")
    counts.increment(item.question)
  }

  expect counts.size == 45 and counts.all((_, count) => 60 <= count <= 140)
}
