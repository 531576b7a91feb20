// The types of item, and how an item of each is generated. In the code, a type is a Kind.
must not panic

import bytes { Bytes }
import random

pub table Operation | sign: Str {
  add               | "+"
  subtract          | "-"
  multiply          | "x"
  divide            | "/"
}

pub type Operand = Int where 1 <= it <= 999

// The smallest and the largest that a number may be.
pub type Bounds = (Int, Int)

// Whether an item has to need carrying, or in a subtraction, borrowing.
pub type Regrouping = needed | absent | either

// These go from the easiest to the hardest.
pub table Kind | operation: Operation | lefts: Bounds | rights: Bounds | answers: Bounds
    | regrouping: Regrouping {
  add_to_10            | :add      | (1, 9)     | (1, 9)     | (2, 10)     | :either
  subtract_to_10       | :subtract | (1, 10)    | (1, 9)     | (0, 9)      | :either
  add_to_20            | :add      | (2, 19)    | (1, 9)     | (11, 20)    | :either
  subtract_to_20       | :subtract | (11, 20)   | (1, 9)     | (2, 19)     | :either
  add_2_digit          | :add      | (10, 89)   | (10, 89)   | (20, 99)    | :absent
  subtract_2_digit     | :subtract | (20, 99)   | (10, 89)   | (1, 89)     | :absent
  tables_to_5          | :multiply | (1, 12)    | (2, 5)     | (2, 60)     | :either
  add_carrying         | :add      | (10, 99)   | (10, 99)   | (30, 198)   | :needed
  subtract_borrowing   | :subtract | (20, 99)   | (10, 89)   | (1, 79)     | :needed
  tables_to_12         | :multiply | (1, 12)    | (6, 12)    | (6, 144)    | :either
  division_facts       | :divide   | (2, 144)   | (2, 12)    | (1, 12)     | :either
  add_3_digit          | :add      | (100, 899) | (100, 899) | (210, 999)  | :needed
  subtract_3_digit     | :subtract | (110, 999) | (100, 899) | (1, 889)    | :needed
  short_multiplication | :multiply | (13, 199)  | (2, 9)     | (26, 1791)  | :either
  short_division       | :divide   | (26, 999)  | (2, 9)     | (13, 499)   | :either
  long_multiplication  | :multiply | (13, 99)   | (13, 99)   | (169, 9801) | :either
}

// The items that README.md promises for each type. This shares nothing with the table above or with
// the code that reads it, so that a slip in either fails a proof.
pub spec fn is_promised(kind: Kind, left: Int, operation: Operation, right: Int) -> Bool {
  match operation {
    :add => match kind {
      :add_to_10 => left >= 1 and right >= 1 and left + right <= 10
      :add_to_20 => 1 <= right <= 9 and 11 <= left + right <= 20
      :add_2_digit => 10 <= left <= 99 and 10 <= right <= 99 and not carries(left, right)
      :add_carrying => 10 <= left <= 99 and 10 <= right <= 99 and carries(left, right)
      :add_3_digit => left >= 100 and right >= 100 and left + right <= 999 and carries(left, right)
      else => false
    }
    :subtract => match kind {
      :subtract_to_10 => 1 <= right <= 9 and right <= left <= 10
      :subtract_to_20 => 11 <= left <= 20 and 1 <= right <= 9
      :subtract_2_digit =>
        20 <= left <= 99 and 10 <= right <= 89 and right < left and not borrows(left, right)
      :subtract_borrowing => 10 <= right < left <= 99 and borrows(left, right)
      :subtract_3_digit => 100 <= right < left <= 999 and right <= 899 and borrows(left, right)
      else => false
    }
    :multiply => match kind {
      :tables_to_5 => 1 <= left <= 12 and 2 <= right <= 5
      :tables_to_12 => 1 <= left <= 12 and 6 <= right <= 12
      :short_multiplication => 13 <= left <= 199 and 2 <= right <= 9
      :long_multiplication => 13 <= left <= 99 and 13 <= right <= 99
      else => false
    }
    :divide => match kind {
      :division_facts => 2 <= right <= 12 and right <= left <= 12 * right and left % right == 0
      :short_division => 2 <= right <= 9 and 13 * right <= left <= 999 and left % right == 0
      else => false
    }
  }
}

// These look at the digits in the ones and tens columns, as a pupil would.
spec fn carries(left: Int, right: Int) -> Bool {
  left % 10 + right % 10 > 9 or left / 10 % 10 + right / 10 % 10 > 9
}

spec fn borrows(left: Int, right: Int) -> Bool {
  left % 10 < right % 10 or left / 10 % 10 < right / 10 % 10
}

// What a pupil sees. Two items are the same if their questions are.
pub data Question { left: Operand, operation: Operation, right: Operand }

pub Question is Bytes

pub Question is Shown {
  fn text(self) -> Text { "{@left} {@operation.sign} {@right}" }
}

pub spec fn Kind.has(self, question: Question) -> Bool {
  is_promised(self, question.left, question.operation, question.right)
}

pub type Item { pub readonly kind: Kind, pub readonly question: Question, pub readonly answer: Int }
  // The answer is correct. A division leaves no remainder.
  claim match @question.operation {
    :add => @answer == @question.left + @question.right
    :subtract => @answer == @question.left - @question.right
    :multiply => @answer == @question.left * @question.right
    :divide => 0 <= @answer <= @question.left and @answer * @question.right == @question.left
  }
  // The item stays within its type's bounds.
  claim @question.operation == @kind.operation
  claim @kind.lefts.0 <= @question.left <= @kind.lefts.1
  claim @kind.rights.0 <= @question.right <= @kind.rights.1
  claim @kind.answers.0 <= @answer <= @kind.answers.1
  claim is_promised(@kind, @question.left, @question.operation, @question.right)

pub Item is Bytes

// Returns the item with these numbers, or none if it isn't one of this kind's.
pub fn Item.of(kind: Kind, left: Int, right: Int) -> Item? {
  // No pupil ever meets a negative answer, whatever the type.
  claim if result is some(item) { item.kind == kind and item.answer >= 0 }

  // Every promised item exists, with the numbers that were asked for.
  claim (result is not none) == is_promised(kind, left, kind.operation, right)
  claim if result is some(item) { item.question.left == left and item.question.right == right }

  if not is_within(left, kind.lefts) or not is_within(right, kind.rights) { return none }
  question = Question {
    left: try Operand.of(left),
    operation: kind.operation,
    right: try Operand.of(right),
  }

  answer = try question.solve()
  if not is_within(answer, kind.answers) or not question.meets(kind.regrouping) { return none }
  Item { kind, question, answer }
}

// No question belongs to two types, so each has just one rating and one cooldown window.
pub proof fn kinds_do_not_overlap(a: Kind, b: Kind, left: Int, right: Int) {
  require a != b and a.operation == b.operation

  claim Item.of(a, left, right) is none or Item.of(b, left, right) is none
}

fn is_within(number: Int, bounds: Bounds) -> Bool { bounds.0 <= number <= bounds.1 }

// Returns none for a division that leaves a remainder.
fn Question.solve(self) -> Int? {
  match @operation {
    :add => @left + @right
    :subtract => @left - @right
    :multiply => @left * @right
    :divide => if @left % @right == 0 { @left / @right } else { none }
  }
}

fn Question.meets(self, regrouping: Regrouping) -> Bool {
  match regrouping {
    :needed => @regroups_at(10) or @regroups_at(100)
    :absent => not (@regroups_at(10) or @regroups_at(100))
    :either => true
  }
}

// Whether there's a carry into the tens or the hundreds, or a borrow from them.
fn Question.regroups_at(self, place: Operand) -> Bool {
  match @operation {
    :add => @left % place + @right % place >= place
    :subtract => @left % place < @right % place
    :multiply | :divide => false
  }
}

// The large kinds have too many items to list for each request, but a few guesses find one.
const guesses = 200

// Returns one of the kind's items whose question is allowed, each being equally likely.
pub fn draw(
  kind: Kind,
  edit rng: random.Rng,
  is_allowed: pure fn(Question) -> Bool uses nothing,
) -> Item? {
  claim if result is some(item) { item.kind == kind and is_allowed(item.question) }
  claim if result is none {
    every question: Question { not kind.has(question) or not is_allowed(question) }
  }

  for _ in 0..guesses {
    left = rng.between(kind.lefts.0, kind.lefts.1)
    right = rng.between(kind.rights.0, kind.rights.1)
    if Item.of(kind, left, right) is some(item) and is_allowed(item.question) { return item }
  }

  rng.choice(kind.items().filter(item => is_allowed(item.question)))
}

pub fn Kind.items(self) -> List<Item> {
  claim every item in result { item.kind == self }
  claim every question: Question {
    if @has(question) {
      any item in result { item.question == question }
    }
  }

  var items = List<Item>()
  for left in @lefts.0..@lefts.1 + 1 {
    for right in @rights.0..@rights.1 + 1 {
      invariant every question: Question {
        if @has(question)
            and (question.left < left or (question.left == left and question.right < right)) {
          any item in items { item.question == question }
        }
      }

      if Item.of(self, left, right) is some(item) { items.push(item) }
    }
  }

  items
}
