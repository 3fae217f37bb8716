import ./samples { spot }
import ./sight { gate }

fn spots(pairs: [(Int, Int)]) -> List<Spot> { pairs.map(((east, north)) => spot(east, north)) }

const row = spots([(0, 2), (2, 2), (4, 2)])

test "a challenge is set with the first spot that sees every tree" {
  challenge = Challenge.set(gate, row, spots([(2, 0), (1, 0), (1, 1), (2, 1)]))

  // From (1, 0) the offsets are (-1, 2), (1, 2) and (3, 2).
  expect challenge?.answer == Spot { east: 1, north: 0 }
}

// From (1, 2), the third tree is behind the second.
expect Challenge.set(gate, row, spots([(1, 2)])) is none
expect Challenge.set(gate, row, []) is none
expect Challenge.set(gate, row[..2], spots([(1, 1)])) is none
expect Challenge.set(Spot { east: 1, north: 1 }, row, spots([(1, 1)])) is none

// One corner is always an even number of rows away in both directions.
test "four trees in a square are never set" (searched: List<Spot>) {
  expect Challenge.set(gate, spots([(3, 3), (3, 4), (4, 3), (4, 4)]), searched) is none
}

test "standing on a pink tree's own spot doesn't count as seeing it" {
  expect not sees_all(gate, spots([(0, 0), (0, 1), (1, 0)]))
}

test "a hint rules out the spots that share its factor with a tree" {
  challenge = Challenge.set(gate, row, spots([(1, 1)])) else panic("it has an answer")
  expect challenge.rules_out(gate, [2]) and not challenge.rules_out(gate, [3])
  expect challenge.rules_out(Spot { east: 3, north: 5 }, [3])
  expect not challenge.rules_out(Spot { east: 3, north: 5 }, [2])
  expect challenge.rules_out(Spot { east: 5, north: 7 }, [2, 3, 5])
  expect not challenge.rules_out(Spot { east: 5, north: 7 }, [2, 3])
  expect not challenge.rules_out(gate, [])
}
