// Chooses which trees blossom. It only proposes them, and `Challenge.set` decides.
import random
import ./challenge { Challenge }
import ./sight { Spot, gate, is_visible }

// A challenge's plot reaches this many rows each way from its middle.
pub const plot_reach = 6

// What the trees are called, from west to east.
pub const letters = ["A", "B", "C", "D", "E", "F", "G", "H", "I", "J", "K", "L"]

const most_trees = 8

// The plot lies a little north of the start, so that its trees are in front of the visitor.
pub fn plot_middle(start: Spot) -> Spot {
  // She starts on the plot, so the map needn't move to show her.
  claim is_within(plot_reach, result, start)

  start.moved(0, 4) else start
}

// A challenge's number decides its pattern of trees, so it's the same puzzle for everyone.
pub fn numbered(number: Int, start: Spot) -> Challenge {
  // It begins where she stands, unless that's at the orchard's edge.
  claim if max(start.east.abs(), start.north.abs()) < sight.farthest - 12 { result.start == start }

  // There are several trees, none is counted twice, and each has a letter.
  claim result.trees.all_distinct(tree => tree)
    and 3 <= result.trees.size <= most_trees <= letters.size

  // She needn't leave the map to find the trees, or an answer.
  claim every tree in result.trees { is_within(plot_reach, plot_middle(result.start), tree) }
  claim is_within(plot_reach, plot_middle(result.start), result.answer)

  // As in a challenge of her own, no tree is on the start.
  claim not result.trees.has(result.start)

  // At the very edge of the orchard there's no room for a plot.
  has_room = max(start.east.abs(), start.north.abs()) < sight.farthest - 2 * plot_reach
  from = if has_room { start } else { gate }
  plot = square(plot_middle(from), plot_reach).sorted_by(spot => from.steps_to(spot))
  var rng = random.new(number)
  loop {
    if Challenge.set(from, propose(number, from, plot, edit rng), plot) is some(set) { return set }
  }
}

// Later challenges have more trees, and each is the most awkward of more candidates.
fn propose(number: Int, start: Spot, plot: [Spot], edit rng: random.Rng) -> List<Spot> {
  claim result.all_distinct(tree => tree) and result.size <= most_trees
  claim every tree in result { is_within(plot_reach, plot_middle(start), tree) }
  claim not result.has(start)

  difficulty = number.clamp(1, 12)
  var free = square(plot_middle(start), plot_reach - 1).filter(tree => is_ahead(start, tree))
  var answers: List<Spot> = plot, trees = List<Spot>()
  for count in 0..min(2 + difficulty, most_trees) {
    invariant trees.size == count and trees.all_distinct(chosen => chosen)
    invariant not trees.has(start) and not free.has(start)
    invariant every spot in free {
      not trees.has(spot) and is_within(plot_reach, plot_middle(start), spot)
    }

    candidates = rng.sample(free, 2 + difficulty)
    tree = candidates.min_by(candidate => ease(start, answers, candidate))
      else panic("a plot has more free spots than trees")
    answers.retain(spot => is_visible(spot, tree))
    free.retain(other => other != tree)
    trees.push(tree)
  }

  trees.sorted_by(tree => (tree.east, tree.north))
}

fn is_ahead(start: Spot, tree: Spot) -> Bool {
  along = tree.north - start.north
  along >= 2 and (tree.east - start.east).abs() <= along
}

// How easy the challenge would be with this tree added. An answer that's one step from the start
// counts for many, and leaving no answer is worst of all.
fn ease(start: Spot, answers: [Spot], tree: Spot) -> Int {
  left = answers.filter(spot => is_visible(spot, tree))
  if left.is_empty() { return Int.max_value() }
  nearby = square(start, 1)
  left.size + 20 * left.count(spot => nearby.has(spot))
}

pub spec fn is_within(reach: Int, middle: Spot, spot: Spot) -> Bool {
  -reach <= spot.east - middle.east <= reach and -reach <= spot.north - middle.north <= reach
}

pub fn square(middle: Spot, reach: Int) -> List<Spot> {
  claim every spot in result { is_within(reach, middle, spot) }
  claim every spot: Spot {
    if is_within(reach, middle, spot) { result.has(spot) }
  }

  var spots = List<Spot>()
  for north in -reach..=reach {
    for east in -reach..=reach {
      invariant every done: Spot {
        if is_within(reach, middle, done)
            and (done.north - middle.north, done.east - middle.east) < (north, east) {
          spots.has(done)
        }
      }

      if middle.moved(east, north) is some(spot) { spots.push(spot) }
    }
  }

  spots
}
