// "One more tree", which spoils the answer that the visitor stands on.
import ./challenge { Challenge, sees_all }
import ./map { is_on_map, map_middle, map_reach, square }
import ./planner
import ./planting { Planting, can_plant, most_own_trees, search_steps }
import ./progress { Outcome }
import ./sight { Spot, is_visible, shared_factor }
import ./verdict { is_no_worse, judge, rank }

pub fn is_offered(set: Challenge, outcome: Outcome, standing: Spot) -> Bool {
  claim result
    == (outcome is :solved | :shown
      and (every tree in set.trees { is_visible(standing, tree) })
      and set.trees.size < 12
      and can_plant(set.start, set.trees))

  outcome != :open
    and set.is_solved_at(standing)
    and set.trees.size < most_own_trees
    and Planting.of(set.start, set.trees) is not none
}

// Only the orchard's edge keeps a numbered challenge from being made harder.
pub proof fn numbered_trees_can_be_planted(number: Int, start: Spot) {
  require max(start.east.abs(), start.north.abs()) <= sight.farthest - 100
  claim if planner.numbered(number, start) returns set { can_plant(set.start, set.trees) }
}

pub data Harder { set: Challenge, added: Spot }

// Each tree is planted and judged as she would have, so the result reloads and is shared like hers.
pub fn add_tree(set: Challenge, standing: Spot, most_steps: u8 = search_steps) -> Harder? {
  // Every tree stays where it was, and there's exactly one more.
  claim if result is some(harder) {
    harder.set.start == set.start
      and harder.set.trees.size == set.trees.size + 1
      and not set.trees.has(harder.added)
      and every tree: Spot {
        harder.set.trees.has(tree) == (set.trees.has(tree) or tree == harder.added)
      }
  }

  // There's a trunk in the way of the new one, so her spot is no longer an answer.
  claim if result is some(harder) {
    sight.blocker(standing, harder.added) is some(trunk)
      and sight.is_between(standing, trunk, harder.added)
      and not harder.set.is_solved_at(standing)
  }

  // It's the best of the trees that will do, and she's refused only if there are none.
  claim if result is some(harder) {
    will_do(set, standing, harder.added, most_steps) and every tree: Spot {
      if will_do(set, standing, tree, most_steps) { is_no_worse(standing, harder.added, tree) }
    }
  }

  claim (result is not none)
    == (can_plant(set.start, set.trees)
      and set.trees.size < 12
      and any tree: Spot { will_do(set, standing, tree, most_steps) })

  nearest_first = square(map_middle(set.start), map_reach).sorted_by(tree => rank(standing, tree))
  for tree in nearest_first {
    if try_tree(set, standing, tree, most_steps) is some(found) {
      prove every other: Spot {
        if will_do(set, standing, other, most_steps) { is_no_worse(standing, tree, other) }
      } by {
        if will_do(set, standing, other, most_steps) {
          prove try_tree(set, standing, other, most_steps) is not none
          prove nearest_first.has(other)
          prove rank(standing, tree) <= rank(standing, other)
        }
      }

      return Harder { set: found, added: tree }
    }
  }

  none
}

fn try_tree(set: Challenge, standing: Spot, tree: Spot, most_steps: u8) -> Challenge? {
  claim (result is not none)
    == (can_plant(set.start, set.trees)
      and set.trees.size < 12
      and will_do(set, standing, tree, most_steps))
  claim if result is some(found) {
    found.start == set.start and found.trees.size == set.trees.size + 1 and every other: Spot {
      found.trees.has(other) == (set.trees.has(other) or other == tree)
    }
  }

  if shared_factor(standing, tree) <= 1 or set.trees.has(tree) { return none }
  var planted = try Planting.of(set.start, set.trees)
  if planted.toggle(tree) is not none { return none }
  prove every spot: Spot {
    sees_all(spot, planted.trees) == (set.is_solved_at(spot) and is_visible(spot, tree))
  }

  judge(planted, most_steps: most_steps).challenge()
}

// A tree will do if it's white, hidden from her, within the limits, and leaves an answer in reach.
spec fn will_do(set: Challenge, standing: Spot, tree: Spot, most_steps: u8) -> Bool {
  not set.trees.has(tree)
    and tree != standing
    and not is_visible(standing, tree)
    and -6 <= tree.east - set.start.east <= 6
    and -2 <= tree.north - set.start.north <= 10
    and tree != set.start
    and any spot: Spot {
      set.is_solved_at(spot)
        and is_visible(spot, tree)
        and (is_on_map(set.start, spot) or set.start.steps_to(spot) <= most_steps)
    }
}
