fn answer_count(challenge: Challenge) -> Int {
  square(map_middle(challenge.start), map_reach).count(spot => challenge.is_solved_at(spot))
}

fn pattern(number: Int) -> Text {
  numbered(number, gate).trees.map(tree => "{tree.east},{tree.north}").join(" ")
}

// Only a challenge's number is saved. So these patterns are part of what visitors have saved, and
// a change to one would move the trees of a challenge in progress.
test pattern {
  1             => "-3,3 4,7 5,7"
  2             => "-2,8 -1,3 3,4 5,9"
  3             => "-5,8 -1,8 0,4 1,6 1,7"
  4             => "-2,2 -2,3 -1,9 0,4 1,7 2,2"
  5             => "-5,5 -4,5 -3,3 -2,7 2,6 3,3 5,7"
  6             => "-3,9 -2,7 -1,3 -1,5 2,5 3,4 3,8 5,7"
  7             => "-4,4 -3,7 -2,5 0,8 0,9 4,6 4,7 5,9"
  8             => "-5,9 -4,8 -1,3 2,7 2,8 2,9 3,9 4,4"
  9             => "-5,5 -3,5 -1,4 -1,5 2,9 3,3 3,4 4,9"
  10            => "-4,9 -3,4 -3,8 -2,3 -1,2 3,3 4,7 4,9"
  11            => "-4,4 -3,3 -1,8 3,3 3,4 3,5 4,4 5,9"
  12            => "-4,9 -3,7 -3,8 -2,5 -1,4 1,4 2,5 3,6"
  13            => "-2,4 -1,4 0,8 1,8 2,8 3,3 3,7 5,6"
  100           => "-5,6 -3,3 -3,4 -3,8 1,5 1,6 2,7 4,7"
  4_294_967_295 => "-3,4 -2,5 1,3 2,3 2,5 3,3 3,4 3,8"
}

test "no two of the first 300 challenges are the same puzzle" {
  set_time_limit(120s)
  expect Set.of(List.filled_by(300, i => pattern(i + 1))).size == 300
}

test "challenges grow from three trees to eight" {
  expect [1, 2, 3, 4, 5, 6, 7, 8].map(number => numbered(number, gate).trees.size)
    == [3, 4, 5, 6, 7, 8, 8, 8]
}

test "later challenges have far fewer answers" {
  expect answer_count(numbered(1, gate)) >= 15
  expect answer_count(numbered(each(8..14), gate)) <= 4
}

test "the trees are all different, and they and the answer are on the map" (
  number: Int,
  start: Spot,
) {
  set_time_limit(120s)
  challenge = numbered(number, start)
  map_spots = square(map_middle(challenge.start), map_reach)
  expect Set.of(challenge.trees).size == challenge.trees.size
  expect challenge.trees.all(tree => map_spots.has(tree)) and map_spots.has(challenge.answer)
}

test "a challenge has the same pattern wherever it starts" {
  elsewhere = numbered(4, Spot { east: -70, north: 31 })
  expect elsewhere.trees.filter_map(tree => tree.moved(70, -31)) == numbered(4, gate).trees
}

expect numbered(1, Spot { east: 0, north: sight.farthest }).start == gate
