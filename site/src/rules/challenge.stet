// A challenge: find a spot from which several pink trees are all visible.
import ./factors { divides_both }
import ./sight { Spot, is_visible }

pub const fewest_trees = 3

// What the trees are called, from west to east.
pub const letters = ["A", "B", "C", "D", "E", "F", "G", "H", "I", "J", "K", "L"]

pub fn sees_all(spot: Spot, trees: [Spot]) -> Bool {
  claim result == every tree in trees { is_visible(spot, tree) }

  trees.all(tree => is_visible(spot, tree))
}

// Only this file can make one, so there's no challenge without an answer.
pub type Challenge {
  pub readonly start: Spot,
  pub readonly trees: List<Spot>,
  pub readonly answer: Spot,
}
  claim sees_all(@answer, @trees)
  claim @trees.size >= fewest_trees and not sees_all(@start, @trees)

// Searches these spots for an answer, and sets the challenge only if it finds one.
pub fn Challenge.set(start: Spot, trees: [Spot], searched: [Spot]) -> Challenge? {
  spec is_worth_setting = trees.size >= fewest_trees and not sees_all(start, trees)
  claim (result is not none)
    == (is_worth_setting and any spot in searched { sees_all(spot, trees) })
  claim if result is some(set) {
    set.start == start and set.trees == trees and searched.has(set.answer)
  }

  if trees.size < fewest_trees or sees_all(start, trees) { return none }
  answer = try searched.first_where(spot => sees_all(spot, trees))
  Challenge { start, trees, answer }
}

// Any spot that sees the trees will do, and not just the one that the search found.
pub fn Challenge.is_solved_at(self, spot: Spot) -> Bool {
  claim result == every tree in @trees { is_visible(spot, tree) }

  sees_all(spot, @trees)
}

// A hint names a factor, and rules out each spot whose two offsets to some tree share that factor.
pub type Hint = Int where it > 1

pub fn Challenge.rules_out(self, spot: Spot, hints: [Hint]) -> Bool {
  claim result == any factor in hints {
    any tree in @trees {
      divides_both(factor, tree.east - spot.east, tree.north - spot.north)
    }
  }

  // A hint never steers her away from an answer.
  claim if result { not @is_solved_at(spot) }

  hints.any(
    factor => @trees.any(
      tree => (tree.east - spot.east) % factor == 0 and (tree.north - spot.north) % factor == 0
    )
  )
}
