import random
import ./samples { far_trees, planted_at_gate, spot }

fn summary(verdict: Verdict) -> Text {
  match verdict {
    :too_few => "too few"
    :seen_from_start => "seen from the start"
    :impossible(factor, culprits) => "{culprits.size} trees spoil it by {factor}"
    :on_the_map(answers, set) => "{answers} answers, {set.start.directions_to(set.answer)}"
    :beyond_the_map(steps, set) => "{steps} steps, {set.start.directions_to(set.answer)}"
    :not_found => "not found"
  }
}

fn judged(pairs: [(Int, Int)]) -> Text { summary(judge(planted_at_gate(pairs))) }

const nine = [(-2, 2), (-2, 4), (-2, 6), (0, 2), (0, 4), (0, 6), (2, 2), (2, 4), (2, 6)]

expect judged([]) == "too few" and judged([(0, 2), (1, 2)]) == "too few"
expect judged([(0, 1), (1, 1), (1, 2)]) == "seen from the start"
expect judged([(0, 2), (1, 2), (0, 3)]) == "18 answers, 1 west, 1 south"
expect judged([(0, 2), (1, 2), (0, 3), (1, 3)]) == "4 trees spoil it by 2"
expect judged(nine) == "9 trees spoil it by 3"
expect judged(nine[..8]) == "9 answers, 1 west, 0 north"
expect judged(far_trees) == "8 steps, 7 west, 1 south"

// A block of three by three has every kind for both factors.
expect judged(List.filled_by(9, i => (i % 3, 2 + i / 3))) == "4 trees spoil it by 2"

// No planting is known that needs 100 steps, so this searches less far.
test "the search goes just as far as it says" {
  planted = planted_at_gate(far_trees)
  expect judge(planted, most_steps: 8) is :beyond_the_map(8, _)
  expect judge(planted, most_steps: 7) is :not_found
}

// This is the most awkward planting that a minute's hill climb found.
expect judged([
  (-6, -2), (-6, 0), (-6, 6), (-5, -2), (-4, 5), (-4, 6), (-4, 10), (-3, 8), (1, 6), (2, -1),
  (2, 0), (2, 1),
]) == "36 steps, 29 west, 7 south"

// The first verdict that applies, found by trying spot after spot. The start is at (0, 0).
fn plain_verdict(trees: [(Int, Int)]) -> Text {
  if trees.size < 3 { return "too few" }
  if plainly_sees(trees, 0, 0) { return "seen from the start" }
  for factor in [2, 3] {
    is_spoiled = List
      .filled_by(36, i => (i % 6, i / 6))
      .all(((x, y)) => trees.any(((east, north)) => (east - x).gcd(north - y) % factor == 0))
    if is_spoiled { return "{factor * factor} trees spoil it by {factor}" }
  }

  count = List.filled_by(169, i => plainly_sees(trees, i % 13 - 6, i / 13 - 2)).count(sees => sees)
  for steps in 1..=100 {
    for y in -steps..=steps {
      for x in [y.abs() - steps, steps - y.abs()] {
        if not plainly_sees(trees, x, y) { continue }
        way = sight.gate.directions_to(spot(x, y))
        if count == 0 { return "{steps} steps, {way}" }
        if -6 <= x <= 6 and -2 <= y <= 10 { return "{count} answers, {way}" }
      }
    }
  }

  "not found"
}

fn plainly_sees(trees: [(Int, Int)], x: Int, y: Int) -> Bool {
  trees.all(((east, north)) => (east - x).gcd(north - y) == 1)
}

test "each verdict is the plain model's, from any start" (standing: Spot, seed: Int) {
  var rng = random.new(seed), planted = Planting(standing)
  start = planted.start

  // Most large plantings are impossible, unless one kind of spot is left white.
  spares_a_kind = rng.below(3) > 0
  for _ in 0..rng.below(24) {
    (east, north) = (rng.below(13) - 6, rng.below(13) - 2)
    if spares_a_kind and east % 2 != 0 and north % 2 != 0 { continue }
    _ = planted.toggle(spot(start.east + east, start.north + north))
  }

  offsets = planted.trees.map(tree => (tree.east - start.east, tree.north - start.north))
  expect summary(judge(planted)) == plain_verdict(offsets)
}
