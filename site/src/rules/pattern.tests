import random
import ./samples { as_link_text, far_trees, spot }
import ./sight { gate }

fn outcome(text: Str) -> Text {
  write(read(text, gate) catch fault { return fault.in_words() })
}

test outcome {
  "1,2,0,3,0,2"                   => "0,2,0,3,1,2"
  "0,2,0,3,1,2,1,3"               => "No spot anywhere sees them all: some tree's offsets always share a factor of 2."
  "0,1,1,1,1,2"                   => "The start already sees them all."
  "0,2,0,3"                       => "Too few trees: a challenge needs at least three."
  "0,2,0,3,1"                     => "It ends with half a pair of numbers."
  "0,2,0,3,1,2,0,2"               => "It lists a tree twice."
  "0,2,0,3,7,2"                   => "A pink tree can't stand off the map."
  "0,2,0,3,1,9223372036854775807" => "A pink tree can't stand off the map."
  "0,0,0,3,1,2"                   => "A pink tree can't stand on the start."
  "almond"                        => "Its trees aren't a list of row numbers."
  "0,2,0,3,1,2.5"                 => "Its trees aren't a list of row numbers."
  "0,2,0,3,1,2,"                  => "Its trees aren't a list of row numbers."
  ""                              => "Its trees aren't a list of row numbers."
}

expect outcome(as_link_text(far_trees.reversed())) == as_link_text(far_trees)

expect outcome(List.filled_by(13, i => "{i - 6},4").join(","))
  == "There can't be more than 12 pink trees."

test "a pattern is measured from where she stands, or from the gate near the edge" {
  expect read("1,2,0,3,0,2", spot(-5, 1)).trees == [spot(-5, 3), spot(-5, 4), spot(-4, 3)]
  expect read("1,2,0,3,0,2", spot(0, 999_999_990)).start == gate
}

test "what she can set reads back the same, and is the same puzzle from any other spot" (
  seed: Int,
  here: Spot,
  there: Spot,
) {
  var rng = random.new(seed), planted = Planting(here)
  for _ in 0..3 + rng.below(6) {
    _ = planted.toggle(
      spot(planted.start.east + rng.below(13) - 6, planted.start.north + rng.below(13) - 2)
    )
  }

  set = judge(planted).challenge() else return
  expect read(write(set), here) == set
  sent = read(write(set), there)
  expect write(sent) == write(set)
  expect sent.start.directions_to(sent.answer) == set.start.directions_to(set.answer)
}

test "any numbers are read or refused, and never panic" (numbers: List<Int>, standing: Spot) {
  set = read(numbers.map(number => "{number}").join(","), standing) catch _ { return }
  expect set.trees.size * 2 == numbers.size
}
