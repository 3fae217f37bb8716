// Whether the trees that she has planted make a challenge, and if not, why not.
import ./challenge { Challenge, fewest_trees, sees_all }
import ./planner { plot_middle, plot_reach, square }
import ./planting { Planting, is_on_map, search_steps }
import ./sight { Spot }

pub type Verdict =
  | too_few
  | seen_from_start
  | impossible(factor: Int, culprits: List<Spot>)
  | on_the_map(answers: Int, set: Challenge)
  | beyond_the_map(steps: Int, set: Challenge)
  | not_found

pub fn judge(planted: Planting, most_steps: u8 = search_steps) -> Verdict {
  (start, trees) = (planted.start, planted.trees)
  if trees.size < fewest_trees { return :too_few }
  if sees_all(start, trees) { return :seen_from_start }

  // The next prime would take 25 trees.
  if culprits(trees, 2) is some(four) { return :impossible(2, four) }
  if culprits(trees, 3) is some(nine) { return :impossible(3, nine) }

  answers = square(plot_middle(start), plot_reach).filter(spot => sees_all(spot, trees))
  if set_nearest(start, trees, answers) is some(set) { return :on_the_map(answers.size, set) }

  farther = square(start, most_steps)
    .filter(spot => start.steps_to(spot) <= most_steps and sees_all(spot, trees))
  set = set_nearest(start, trees, farther) else return :not_found
  :beyond_the_map(start.steps_to(set.answer), set)
}

// The challenge that "Set it" would set.
pub fn Verdict.challenge(self) -> Challenge? {
  match self {
    :on_the_map(_, set) | :beyond_the_map(_, set) => set
    else => none
  }
}

pub fn Verdict.in_words(self) -> Text {
  match self {
    :too_few => "Too few trees: a challenge needs at least three."
    :seen_from_start => "The start already sees them all."
    :impossible(factor, _) =>
      "No spot anywhere sees them all: some tree's offsets always share a factor of {factor}."
    :on_the_map(answers, _) => "{answers.with_noun("answer", "answers")} on the map."
    :beyond_the_map(steps, _) =>
      "None on the map. The nearest answer is {steps} steps from the start."
    :not_found => "No answer was found within {search_steps} steps of the start."
  }
}

fn set_nearest(start: Spot, trees: [Spot], answers: [Spot]) -> Challenge? {
  Challenge.set(start, trees, [try answers.min_by(spot => rank(start, spot))])
}

// The nearest comes first, then the southernmost, and then the westernmost.
fn rank(start: Spot, spot: Spot) -> (Int, Int, Int) {
  (start.steps_to(spot), spot.north, spot.east)
}

// A spot's kind is what its two rows leave over when they're divided by the factor. The offsets
// between two spots of one kind share that factor.
fn kind(spot: Spot, factor: Int) -> (Int, Int) {
  (spot.east.floor_mod(factor), spot.north.floor_mod(factor))
}

// One tree of each kind, if there are trees of every kind.
fn culprits(trees: [Spot], factor: Int) -> List<Spot>? {
  var found = List<Spot>()
  for east in 0..factor {
    for north in 0..factor {
      found.push(try trees.first_where(tree => kind(tree, factor) == (east, north)))
    }
  }

  found
}
