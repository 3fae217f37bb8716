import random
import ./pattern
import ./samples { far_trees, planted_at_gate, spot }
import ./sight { gate }

fn set_at_gate(pairs: [(Int, Int)]) -> Challenge {
  judge(planted_at_gate(pairs)).challenge() else panic("the test's trees can't be set")
}

fn added(pairs: [(Int, Int)], east: Int, north: Int, most_steps: u8 = 100) -> Spot? {
  add_tree(set_at_gate(pairs), spot(east, north), most_steps: most_steps)?.added
}

const first_challenge = [(-3, 3), (4, 7), (5, 7)]

// The southernmost wins a tie, unless it's outside the limits or on the start. Then the
// westernmost.
expect added(first_challenge, 1, 0) == spot(1, -2)
expect added(first_challenge, -6, -2) == spot(-4, -2)
expect added([(0, 3), (1, 3), (3, 3)], 0, 2) == spot(-2, 2)

// Any tree at two steps would spoil every spot by a factor of 2.
expect added([(0, 2), (0, 3), (1, 2)], -1, -1) == spot(-4, -1)

// She's beyond the map, and so are all the answers that are left.
expect added(far_trees, -7, -1) == spot(-4, -1)

// She's on the map's only answer, and 16 nearer trees would spoil every spot by 2 or by 3.
const eleven = [
  (-6, 0), (-6, 4), (-6, 5), (-4, 7), (-3, 3), (-2, 3), (-2, 4), (2, 7), (3, 3), (4, 5), (5, -1),
]

expect added(eleven, -1, 6) == spot(-1, 1)

// No challenge is known where no tree will do, so this searches less far.
expect added(eleven, -1, 6, most_steps: 0) is none

test "it's offered only on an answer to a challenge that's over" {
  set = set_at_gate(first_challenge)
  expect is_offered(set, each(Outcome.solved, Outcome.shown), spot(1, 0))
  expect not is_offered(set, :open, spot(1, 0)) and not is_offered(set, :solved, gate)
}

test "the twelfth tree is the last" {
  set = set_at_gate(eleven)
  expect is_offered(set, :shown, set.answer)
  full = add_tree(set, set.answer)?.set else panic("no tree was added")
  expect not is_offered(full, :shown, full.answer) and add_tree(full, full.answer) is none
}

test "a numbered challenge takes one more, unless it starts within 100 rows of the edge" {
  number = each(1..=20)
  roomy = planner.numbered(number, spot(-999_999_900, 999_999_900))
  expect is_offered(roomy, :solved, roomy.answer) and add_tree(roomy, roomy.answer) is not none
  cramped = planner.numbered(number, spot(0, 999_999_901))
  expect not is_offered(cramped, :solved, cramped.answer)
  expect add_tree(cramped, cramped.answer) is none
}

// The nearest hidden tree that leaves an answer, with ties going south and then west. It's found by
// trying tree after tree, with the start at (0, 0).
fn plain_choice(trees: [(Int, Int)], x: Int, y: Int) -> (Int, Int)? {
  for steps in 1..=100 {
    for north in -2..=10 {
      for east in -6..=6 {
        if (east - x).abs() + (north - y).abs() != steps or (east, north) == (0, 0) { continue }
        if (east - x).gcd(north - y) > 1 and has_answer(trees + [(east, north)]) {
          return (east, north)
        }
      }
    }
  }

  none
}

fn has_answer(trees: [(Int, Int)]) -> Bool {
  for x in -100..=100 {
    for y in x.abs() - 100..=100 - x.abs() {
      if trees.all(((east, north)) => (east - x).gcd(north - y) == 1) { return true }
    }
  }

  false
}

fn offsets(set: Challenge) -> List<(Int, Int)> {
  set.trees.map(tree => (tree.east - set.start.east, tree.north - set.start.north))
}

test "from any answer, the tree is the plain model's, and the result reads back from its link" (
  standing: Spot,
  seed: Int,
) {
  var rng = random.new(seed), planted = Planting(standing)
  start = planted.start

  // Most large plantings are impossible, unless one kind of spot is left white.
  for _ in 0..4 + rng.below(8) {
    (east, north) = (rng.below(13) - 6, rng.below(13) - 2)
    if east % 2 != 0 and north % 2 != 0 { continue }
    _ = planted.toggle(spot(start.east + east, start.north + north))
  }

  set = judge(planted).challenge() else return
  answers = square(start, 14).filter(place => set.is_solved_at(place)) + [set.answer]
  here = answers[rng.below(answers.size)]
  expected = plain_choice(offsets(set), here.east - start.east, here.north - start.north)
    else panic("the model found no tree")
  harder = add_tree(set, here)?.set else panic("no tree was added")
  expect offsets(harder) == (offsets(set) + [expected]).sorted()
  expect pattern.read(pattern.write(harder), start) == harder
}
