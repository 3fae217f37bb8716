// Avenues, and the fractions that name them.
import json { Json }
import ./factors { Offset, are_coprime, lowest_terms }

pub type Rows = Offset where it >= 0

// So many rows across (east or west) for every so many along (north or south).
pub type Fraction { pub readonly across: Rows, pub readonly along: Rows }
  claim are_coprime(@across, @along)

pub Fraction is Json

pub fn Fraction.name(self) -> Text {
  // What she reads is this fraction, and so is in lowest terms too.
  claim read_as_fraction(result) == some((Int(@across), Int(@along)))

  "{@across}/{@along}"
}

spec fn read_as_fraction(name: Str) -> (Int, Int)? {
  (top, some(bottom)) = name.cut('/') else return none
  (try top.to_int(), try bottom.to_int())
}

// How far across and along one of the avenue's trees is, counting from 1.
pub fn Fraction.tree(self, nth: Int) -> Text { "({nth * @across}, {nth * @along})" }

pub fn Fraction.in_words(self) -> Text {
  if @across == 0 { return "Straight along the rows" }
  if @along == 0 { return "Straight across the rows" }
  "{@across.with_noun("row", "rows")} across for every {@along} along"
}

// A direction in which trees line up, given as the step from each of them to the next.
pub type Avenue { pub readonly east: Offset, pub readonly north: Offset }
  claim are_coprime(@east, @north)

// The avenue that leads to the tree at these offsets.
pub fn Avenue.toward(east: Offset, north: Offset) -> Avenue {
  require east != 0 or north != 0
  claim east == result.east * east.gcd(north) and north == result.north * east.gcd(north)

  (x, y) = lowest_terms(east, north)
  Avenue { east: x, north: y }
}

// The orchard is the same in a mirror, so an avenue shares its name with its mirror images.
pub fn Avenue.fraction(self) -> Fraction {
  claim result.across == @east.abs() and result.along == @north.abs()

  Fraction { across: @east.abs(), along: @north.abs() }
}

// The avenue of this name in the same quarter of the compass as a heading.
pub fn Fraction.avenue_near(self, heading: F64) -> Avenue {
  claim result.fraction() == self

  Avenue {
    east: if heading.sin() < -1e-9 { -@across } else { @across },
    north: if heading.cos() < -1e-9 { -@along } else { @along },
  }
}

// In radians, clockwise from north.
pub fn Avenue.heading(self) -> F64 { F64(@east).atan2(F64(@north)) }

// The distance between its trees. The lane on either side of them is one over this wide.
pub fn Avenue.stride(self) -> F64 { F64(@east).hypot(F64(@north)) }

pub fn Avenue.compass_point(self) -> Str { compass_point(@east.clamp(-1, 1), @north.clamp(-1, 1)) }

table compass_point(east: Int, north: Int) -> Str {
  0  | 1  => "north"
  1  | 1  => "north-east"
  1  | 0  => "east"
  1  | -1 => "south-east"
  0  | -1 => "south"
  -1 | -1 => "south-west"
  -1 | 0  => "west"
  _  | _  => "north-west"
}

// One line of trees never goes by two names.
pub proof fn has_one_name(one: Avenue, other: Avenue) {
  claim if one.east * other.north == one.north * other.east { one.fraction() == other.fraction() }

  if one.east * other.north == one.north * other.east {
    there = factors.whole_steps(one.east, one.north, other.east, other.north)
    back = factors.whole_steps(other.east, other.north, one.east, one.north)
    prove one.east != 0 or one.north != 0
    prove there * back == 1
    prove there == 1 or there == -1
  }
}
