// Spots and trees that several files of tests use. A pair is east and north from the start.
import ./planting { Planting }
import ./sight { Spot, gate }

// These have 18 answers on the map, and the nearest is 1 west and 1 south.
pub const three_trees: List<(Int, Int)> = [(0, 2), (1, 2), (0, 3)]

// Their answers are all beyond the map, and the nearest is 7 west and 1 south.
pub const far_trees: List<(Int, Int)> = [(-6, -1), (-5, 10), (-4, 7), (-4, 9), (6, -2), (6, 0)]

// Their answers are all out of sight once the map has followed her a row south.
pub const northern_trees: List<(Int, Int)> = [
  (-5, 3), (-2, -1), (-1, 9), (0, 5), (1, -2), (1, 9), (3, 3), (5, 4), (5, 8),
]

// From the gate, 1 west answers both these and the first numbered challenge.
pub const eight_trees: List<(Int, Int)> = [
  (-2, 2), (-2, 4), (-2, 6), (0, 2), (0, 4), (0, 6), (2, 2), (2, 4),
]

pub fn spot(east: Int, north: Int) -> Spot { Spot { east, north } }

pub fn planted_at_gate(pairs: [(Int, Int)]) -> Planting {
  var planted = Planting(gate)
  for (east, north) in pairs { expect planted.toggle(spot(east, north)) is none }
  planted
}

// The trees as a link lists them.
pub fn as_link_text(pairs: [(Int, Int)]) -> Text {
  pairs.map(((east, north)) => "{east},{north}").join(",")
}
