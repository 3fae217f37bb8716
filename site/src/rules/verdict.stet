// Whether the trees that she has planted make a challenge, and if not, why not.
import ./challenge { Challenge, fewest_trees, sees_all }
import ./factors { divides_both }
import ./map { is_on_map, map_middle, map_reach, square }
import ./planting { Planting, search_steps }
import ./sight { Spot }

pub type Verdict =
  | too_few
  | seen_from_start
  | impossible(factor: Int, culprits: List<Spot>)
  | on_the_map(answers: Int, set: Challenge)
  | beyond_the_map(steps: Int, set: Challenge)
  | not_found

pub fn judge(planted: Planting, most_steps: u8 = search_steps) -> Verdict {
  spec is_puzzle = planted.trees.size >= 3 and not sees_all(planted.start, planted.trees)
  claim (result is :too_few) == (planted.trees.size < 3)
  claim (result is :seen_from_start) == (planted.trees.size >= 3 and not is_puzzle)

  // She's never told that no spot will do when there's one that would.
  claim if result is :impossible(..) {
    every spot: Spot { not sees_all(spot, planted.trees) }
  }

  // The marked trees are hers, and are enough to spoil every spot by the factor that she's told.
  claim if result is :impossible(factor, marked) {
    (factor == 2 or factor == 3)
      and marked.size == factor * factor
      and (every tree in marked { planted.trees.has(tree) })
      and every spot: Spot { is_spoiled(spot, marked, factor) }
  }

  // If 2 or 3 spoils every spot she's told so, and of 2 if both do.
  spec is_spoiled_by_two = every spot: Spot { is_spoiled(spot, planted.trees, 2) }
  spec is_spoiled_by_three = every spot: Spot { is_spoiled(spot, planted.trees, 3) }
  claim (result is :impossible(2, _)) == (is_puzzle and is_spoiled_by_two)
  claim (result is :impossible(3, _))
    == (is_puzzle and is_spoiled_by_three and not is_spoiled_by_two)

  // A challenge is offered just when it's a puzzle, and has an answer within reach.
  claim (result.challenge() is not none)
    == (is_puzzle and any spot: Spot {
      sees_all(spot, planted.trees)
        and (is_on_map(planted.start, spot) or planted.start.steps_to(spot) <= most_steps)
    })

  claim if result.challenge() is some(set) {
    set.start == planted.start and set.trees == planted.trees
  }

  // "Show me" goes to the best answer on the map, or if there's none, to the best anywhere.
  claim if result is :on_the_map(_, set) {
    is_on_map(set.start, set.answer) and every spot: Spot {
      if set.is_solved_at(spot) and is_on_map(set.start, spot) {
        is_no_worse(set.start, set.answer, spot)
      }
    }
  }

  claim if result is :beyond_the_map(steps, set) {
    steps == set.start.steps_to(set.answer) and every spot: Spot {
      if set.is_solved_at(spot) {
        not is_on_map(set.start, spot) and is_no_worse(set.start, set.answer, spot)
      }
    }
  }

  (start, trees) = (planted.start, planted.trees)
  if trees.size < fewest_trees { return :too_few }
  if sees_all(start, trees) { return :seen_from_start }

  // The next prime would take 25 trees.
  if culprits(trees, 2) is some(four) { return :impossible(2, four) }
  if culprits(trees, 3) is some(nine) { return :impossible(3, nine) }

  answers = square(map_middle(start), map_reach).filter(spot => sees_all(spot, trees))
  if set_nearest(start, trees, answers) is some(set) { return :on_the_map(answers.size, set) }

  farther = square(start, most_steps)
    .filter(spot => start.steps_to(spot) <= most_steps and sees_all(spot, trees))
  set = set_nearest(start, trees, farther) else return :not_found
  :beyond_the_map(start.steps_to(set.answer), set)
}

spec fn is_spoiled(spot: Spot, trees: [Spot], factor: Int) -> Bool {
  any tree in trees {
    divides_both(factor, tree.east - spot.east, tree.north - spot.north)
  }
}

pub spec fn is_no_worse(start: Spot, one: Spot, other: Spot) -> Bool {
  if start.steps_to(one) != start.steps_to(other) {
    return start.steps_to(one) < start.steps_to(other)
  }

  if one.north != other.north { one.north < other.north } else { one.east <= other.east }
}

// The challenge that "Set it" would set.
pub fn Verdict.challenge(self) -> Challenge? {
  match self {
    :on_the_map(_, set) | :beyond_the_map(_, set) => set
    else => none
  }
}

pub fn Verdict.in_words(self) -> Text {
  claim result.starts_with("No spot anywhere") == (self is :impossible(..))

  match self {
    :too_few => "Too few trees: a challenge needs at least three."
    :seen_from_start => "The start already sees them all."
    :impossible(factor, _) =>
      "No spot anywhere sees them all: some tree's offsets always share a factor of {factor}."
    :on_the_map(answers, _) => "{answers.with_noun("answer", "answers")} on the map."
    :beyond_the_map(steps, _) =>
      "None on the map. The nearest answer is {steps} steps from the start."
    :not_found => "No answer was found within {search_steps} steps of the start."
  }
}

fn set_nearest(start: Spot, trees: [Spot], answers: [Spot]) -> Challenge? {
  Challenge.set(start, trees, [try answers.min_by(spot => rank(start, spot))])
}

// The nearest comes first, then the southernmost, and then the westernmost.
pub fn rank(start: Spot, spot: Spot) -> (Int, Int, Int) {
  (start.steps_to(spot), spot.north, spot.east)
}

// A spot's kind is what its two rows leave over when they're divided by the factor. The offsets
// between two spots of one kind share that factor.
fn kind(spot: Spot, factor: Int) -> Int {
  spot.east.floor_mod(factor) * factor + spot.north.floor_mod(factor)
}

proof fn one_kind_shares_its_factor(spot: Spot, tree: Spot, factor: Int) {
  require factor == 2 or factor == 3
  claim (kind(spot, factor) == kind(tree, factor))
    == divides_both(factor, tree.east - spot.east, tree.north - spot.north)

  same_remainder(spot.east, tree.east, factor)
  same_remainder(spot.north, tree.north, factor)
}

proof fn same_remainder(a: Int, b: Int, factor: Int) {
  require factor == 2 or factor == 3
  claim (a.floor_mod(factor) == b.floor_mod(factor)) == ((b - a) % factor == 0)
}

// One tree of each kind, if there are trees of every kind.
fn culprits(trees: [Spot], factor: Int) -> List<Spot>? {
  require factor == 2 or factor == 3
  claim if result is some(found) {
    found.size == factor * factor
      and (every tree in found { trees.has(tree) })
      and every spot: Spot { is_spoiled(spot, found, factor) }
  }

  claim (result is not none) == every spot: Spot { is_spoiled(spot, trees, factor) }
  claim if result is not none {
    every spot: Spot { not sees_all(spot, trees) }
  }

  var found = List<Spot>()
  for wanted in 0..factor * factor {
    invariant found.size == wanted
    invariant every done in 0..wanted {
      trees.has(found[done]) and kind(found[done], factor) == done
    }

    tree = trees.first_where(tree => kind(tree, factor) == wanted) else {
      spec spared = Spot { east: wanted / factor, north: wanted % factor }
      prove not is_spoiled(spared, trees, factor)
      return none
    }

    found.push(tree)
  }

  prove every spot: Spot {
    is_spoiled(spot, found, factor)
      and is_spoiled(spot, trees, factor)
      and not sees_all(spot, trees)
  } by {
    one_kind_shares_its_factor(spot, found[kind(spot, factor)], factor)
  }

  found
}
