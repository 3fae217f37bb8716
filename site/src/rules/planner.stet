// Chooses the pink trees of each numbered challenge. It only proposes them, and `Challenge.set`
// decides.
import random
import ./challenge { Challenge, letters }
import ./map { is_within, map_middle, map_reach, square }
import ./sight { Spot, gate, is_visible }

const most_numbered_trees = 8

// A challenge's number decides its pattern of trees, so it's the same puzzle for everyone.
pub fn numbered(number: Int, start: Spot) -> Challenge {
  // It begins where she stands, unless that's at the orchard's edge.
  claim if max(start.east.abs(), start.north.abs()) < sight.farthest - 12 { result.start == start }

  // There are several trees, none is counted twice, and each has a letter.
  claim result.trees.all_distinct(tree => tree)
    and 3 <= result.trees.size <= most_numbered_trees <= letters.size

  // She needn't leave the map to find the trees, or an answer.
  claim every tree in result.trees { is_within(map_reach, map_middle(result.start), tree) }
  claim is_within(map_reach, map_middle(result.start), result.answer)

  // As in a challenge of her own, no tree is on the start.
  claim not result.trees.has(result.start)

  // At the very edge of the orchard there's no room for a map.
  has_room = max(start.east.abs(), start.north.abs()) < sight.farthest - 2 * map_reach
  from = if has_room { start } else { gate }
  map_spots = square(map_middle(from), map_reach).sorted_by(spot => from.steps_to(spot))
  var rng = random.new(number)
  loop {
    if Challenge.set(from, propose(number, from, map_spots, edit rng), map_spots) is some(set) {
      return set
    }
  }
}

// Later challenges have more trees, and each is the most awkward of more candidates.
fn propose(number: Int, start: Spot, map_spots: [Spot], edit rng: random.Rng) -> List<Spot> {
  claim result.all_distinct(tree => tree) and result.size <= most_numbered_trees
  claim every tree in result { is_within(map_reach, map_middle(start), tree) }
  claim not result.has(start)

  difficulty = number.clamp(1, 12)
  var free = square(map_middle(start), map_reach - 1).filter(tree => is_ahead(start, tree))
  var answers: List<Spot> = map_spots, trees = List<Spot>()
  for count in 0..min(2 + difficulty, most_numbered_trees) {
    invariant trees.size == count and trees.all_distinct(chosen => chosen)
    invariant not trees.has(start) and not free.has(start)
    invariant every spot in free {
      not trees.has(spot) and is_within(map_reach, map_middle(start), spot)
    }

    candidates = rng.sample(free, 2 + difficulty)
    tree = candidates.min_by(candidate => ease(start, answers, candidate))
      else panic("a map has more free spots than trees")
    answers.retain(spot => is_visible(spot, tree))
    free.retain(other => other != tree)
    trees.push(tree)
  }

  trees.sorted_by(tree => (tree.east, tree.north))
}

fn is_ahead(start: Spot, tree: Spot) -> Bool {
  along = tree.north - start.north
  along >= 2 and (tree.east - start.east).abs() <= along
}

// How easy the challenge would be with this tree added. An answer that's one step from the start
// counts for many, and leaving no answer is worst of all.
fn ease(start: Spot, answers: [Spot], tree: Spot) -> Int {
  left = answers.filter(spot => is_visible(spot, tree))
  if left.is_empty() { return Int.max_value() }
  nearby = square(start, 1)
  left.size + 20 * left.count(spot => nearby.has(spot))
}
