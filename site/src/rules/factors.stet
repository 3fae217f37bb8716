// Common factors, and the facts about them that the other rules rest on.

// A number of rows from one spot to another.
pub type Offset = Int where -2_000_000_000 <= it <= 2_000_000_000

pub spec fn divides_both(factor: Int, a: Int, b: Int) -> Bool {
  factor > 0 and a % factor == 0 and b % factor == 0
}

pub spec fn share_no_factor(a: Int, b: Int) -> Bool {
  every factor: Int {
    if factor > 1 { a % factor != 0 or b % factor != 0 }
  }
}

pub fn are_coprime(a: Offset, b: Offset) -> Bool {
  claim result == share_no_factor(a, b)

  a.gcd(b) == 1
}

pub fn lowest_terms(a: Offset, b: Offset) -> (Offset, Offset) {
  require a != 0 or b != 0
  claim a == result.0 * a.gcd(b) and b == result.1 * a.gcd(b)
  claim share_no_factor(result.0, result.1)

  common = a.gcd(b)
  (x, y) = (a / common, b / common)

  // A factor that was left over would make a common factor that's greater than the greatest.
  prove a == x * common and b == y * common
  spec left_over = x.gcd(y)
  prove common % (left_over * common) == 0
  (x, y)
}

proof fn multiple_divides(times: Int, factor: Int) {
  require factor > 0
  claim (times * factor) % factor == 0
}

// Euclid's algorithm. It gives a common factor, and the multiples of a and b that add up to it.
spec fn euclid(a: Int, b: Int) -> (Int, Int, Int) {
  require a >= 0 and b >= 0 and a + b > 0
  decreases b
  claim result.0 > 0 and result.0 == result.1 * a + result.2 * b
  claim a % result.0 == 0 and b % result.0 == 0

  if b == 0 { return (a, 1, 0) }
  (factor, u, v) = euclid(b, a % b)
  prove a == (a / b * (b / factor) + a % b / factor) * factor
  proof multiple_divides(a / b * (b / factor) + a % b / factor, factor)
  (factor, v, u - a / b * v)
}

// Whatever is in line with a step in lowest terms is a whole number of those steps away.
pub spec fn whole_steps(x: Offset, y: Offset, a: Offset, b: Offset) -> Int {
  require share_no_factor(x, y) and a * y == b * x
  claim a == result * x and b == result * y

  prove x % 2 != 0 or y % 2 != 0

  (factor, p, q) = euclid(max(x, -x), max(y, -y))
  prove x % factor == 0 and y % factor == 0
  (u, v) = (if x < 0 { -p } else { p }, if y < 0 { -q } else { q })
  prove u * x + v * y == 1
  u * a + v * b
}
