// Which trees can be seen from a planting spot. There's a tree on every spot but the visitor's own.
import json { Json }
import ./factors { are_coprime, divides_both, lowest_terms, share_no_factor }

// Nobody can walk this far, and it keeps sums on positions from overflowing.
pub const farthest = 1_000_000_000

pub type Coordinate = Int where -farthest <= it <= farthest

// A planting spot, counted in rows from where the visitor first stood.
pub data Spot { east: Coordinate, north: Coordinate }
pub Spot is Json

pub const gate = Spot { east: 0, north: 0 }

pub fn Spot.moved(self, east: Int, north: Int) -> Spot? {
  claim (result is not none)
    == (-farthest <= @east + east <= farthest and -farthest <= @north + north <= farthest)
  claim if result is some(spot) { spot.east == @east + east and spot.north == @north + north }

  Spot { east: try Coordinate.of(@east + east), north: try Coordinate.of(@north + north) }
}

pub fn Spot.steps_to(self, other: Spot) -> Int {
  (other.east - @east).abs() + (other.north - @north).abs()
}

pub fn Spot.directions_to(self, other: Spot) -> Text {
  (east, north) = (other.east - @east, other.north - @north)
  across = "{east.abs()} {if east < 0 { "west" } else { "east" }}"
  "{across}, {north.abs()} {if north < 0 { "south" } else { "north" }}"
}

// Whether `middle` is on the straight line from one spot to another, and is neither of them.
pub spec fn is_between(from: Spot, middle: Spot, to: Spot) -> Bool {
  (x, y) = (to.east - from.east, to.north - from.north)
  (a, b) = (middle.east - from.east, middle.north - from.north)
  a * y == b * x and 0 < a * x + b * y < x * x + y * y
}

// The largest number that divides both of a tree's offsets. It's 0 for the spot itself.
pub fn shared_factor(from: Spot, tree: Spot) -> Int {
  spec east = tree.east - from.east
  spec north = tree.north - from.north
  claim if tree == from { result == 0 } else { divides_both(result, east, north) }
  claim every factor: Int {
    if tree != from and factor > result { not divides_both(factor, east, north) }
  }

  claim (result == 1) == is_visible(from, tree)

  (tree.east - from.east).gcd(tree.north - from.north)
}

pub fn is_visible(from: Spot, tree: Spot) -> Bool {
  claim result == share_no_factor(tree.east - from.east, tree.north - from.north)

  are_coprime(tree.east - from.east, tree.north - from.north)
}

// What the list of pink trees says about one of them.
pub fn visibility_in_words(from: Spot, tree: Spot) -> Text {
  claim (result == "Visible") == is_visible(from, tree)
  claim if tree != from and not is_visible(from, tree) {
    result == "Hidden: factor of {shared_factor(from, tree)}"
  }

  factor = shared_factor(from, tree)
  match factor {
    0 => "You're in its place"
    1 => "Visible"
    else => "Hidden: factor of {factor}"
  }
}

// The visible tree that stands in front of a hidden one.
pub fn blocker(from: Spot, tree: Spot) -> Spot? {
  claim (result is none) == (tree == from or is_visible(from, tree))
  claim if result is some(front) { is_between(from, front, tree) and is_visible(from, front) }

  if shared_factor(from, tree) <= 1 { return none }
  (east, north) = lowest_terms(tree.east - from.east, tree.north - from.north)
  Spot { east: from.east + east, north: from.north + north }
}

// Nobody is ever said to see through a trunk.
pub proof fn nothing_hides_a_visible_tree(from: Spot, other: Spot, tree: Spot) {
  claim if is_visible(from, tree) { not is_between(from, other, tree) }

  (x, y) = (tree.east - from.east, tree.north - from.north)
  (a, b) = (other.east - from.east, other.north - from.north)
  if is_visible(from, tree) and a * y == b * x {
    steps = factors.whole_steps(x, y, a, b)
    prove a * x + b * y == steps * (x * x + y * y)
  }
}
