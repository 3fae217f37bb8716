fn answer_count(challenge: Challenge) -> Int {
  square(plot_middle(challenge.start), plot_reach).count(spot => challenge.is_solved_at(spot))
}

test "challenges grow from three trees to eight" {
  expect [1, 2, 3, 4, 5, 6, 7, 8].map(number => numbered(number, gate).trees.size)
    == [3, 4, 5, 6, 7, 8, 8, 8]
}

test "later challenges have far fewer answers" {
  expect answer_count(numbered(1, gate)) >= 15
  expect answer_count(numbered(each(8..14), gate)) <= 4
}

test "the trees are all different, and they and the answer are in the plot" (
  number: Int,
  start: Spot,
) {
  set_time_limit(120s)
  challenge = numbered(number, start)
  plot = square(plot_middle(challenge.start), plot_reach)
  expect Set.of(challenge.trees).size == challenge.trees.size
  expect challenge.trees.all(tree => plot.has(tree)) and plot.has(challenge.answer)
}

test "a challenge has the same pattern wherever it starts" {
  elsewhere = numbered(4, Spot { east: -70, north: 31 })
  expect elsewhere.trees.filter_map(tree => tree.moved(70, -31)) == numbered(4, gate).trees
}

expect numbered(1, Spot { east: 0, north: sight.farthest }).start == gate
