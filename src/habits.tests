// Works out a typed line as people with different habits would, without the parser. Arithmetic is
// modulo a prime, so that it is exact, and powers and divisors only scramble their numbers.
import ./formula { Base, Term }

// Whether 1/2x is 1/(2x), and whether a/b/c and a^b^c are worked out from the right.
pub data Habit { joins_neighbors_first: Bool, chains_from_right: Bool }

pub const all: List<Habit> = [
  Habit { joins_neighbors_first: false, chains_from_right: false },
  Habit { joins_neighbors_first: false, chains_from_right: true },
  Habit { joins_neighbors_first: true, chains_from_right: false },
  Habit { joins_neighbors_first: true, chains_from_right: true },
]

// What can stand between two operands. The empty one puts them side by side.
pub const joins: List<Text> = ["+", "-", "*", "div", "/", "^", "^-", ""]

const prime = 1_000_003

fn letter_value(letter: Int) -> Int { letter.pow(5) % prime }

fn power(base: Int, exponent: Int) -> Int {
  (base * base * 31 + exponent * exponent * exponent) % prime
}

// A true inverse would give both readings of `a div b/c d` one value, though their pages differ.
fn divisor(number: Int) -> Int { (number * number + 7) % prime }

fn apply(join: Str, left: Int, right: Int) -> Int {
  match join {
    "+" => (left + right) % prime
    "-" => (left - right).floor_mod(prime)
    "div" | "/" => left * divisor(right) % prime
    "^" => power(left, right)
    "^-" => power(left, (-right).floor_mod(prime))
    else => left * right % prime
  }
}

fn tightness(join: Str, habit: Habit) -> Int {
  match join {
    "+" | "-" => 1
    "*" | "div" => 2
    "/" => 3
    "" => if habit.joins_neighbors_first { 4 } else { 2 }
    else => 5
  }
}

// Each piece is a letter, a round bracket or a join. The line is cut at the join that is done last.
pub fn line_value(pieces: [Text], habit: Habit) -> Int {
  if pieces.is_empty() { return 0 }  // This is what stands before a leading sign.
  if pieces.size == 1 { return letter_value(Int(pieces[0][0])) }

  var open = 0, cut = 0, loosest = Int.max_value()
  for at, piece in pieces {
    if piece == "(" { open += 1 }
    if piece == ")" { open -= 1 }
    if open > 0 or not joins.has(piece) { continue }

    level = tightness(piece, habit)
    keeps_first = habit.chains_from_right and piece is "/" | "^" | "^-"
    if level < loosest or (level == loosest and not keeps_first) { (cut, loosest) = (at, level) }
  }

  if pieces[cut] == "(" { return line_value(pieces[1..pieces.size - 1], habit) }
  apply(pieces[cut], line_value(pieces[..cut], habit), line_value(pieces[cut + 1..], habit))
}

// The value of a row as it stands on the page: a sum of products, each taken from left to right.
pub fn row_value(row: [Term]) -> Int {
  var sum = 0, product = 0
  for at, term in row {
    var value = base_value(term.base)
    if term.exponent is some(exponent) { value = power(value, row_value(exponent)) }
    if at == 0 or term.operator is some(:plus | :minus) {
      sum = apply("+", sum, product)
      product = apply(term.operator?.typed else "+", 0, value)
    } else {
      product = apply(term.operator?.typed else "*", product, value)
    }
  }

  apply("+", sum, product)
}

fn base_value(base: Base) -> Int {
  match base {
    :symbol(:letter(letter)) => letter_value(Int(letter))
    :bracket(inside) => row_value(inside)
    :fraction(top, bottom) => apply("/", row_value(top), row_value(bottom))
    else => panic("these lines have only letters, brackets and fractions")
  }
}
