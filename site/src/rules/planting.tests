import ./samples { planted_at_gate, spot }

test "trees are lettered west to east, then south to north, and a second pick turns one white" {
  expect planted_at_gate([(1, 2), (0, 3), (-1, 9), (4, 4), (0, -2), (4, 4)]).trees
    == [spot(-1, 9), spot(0, -2), spot(0, 3), spot(1, 2)]
}

test "the start and spots off the map stay white" {
  var planted = planted_at_gate([(-6, -2), (6, 10)])
  expect planted.toggle(gate) == :on_the_start
  expect planted.toggle(each(spot(-7, 0), spot(7, 0), spot(0, -3), spot(0, 11))) == :off_the_map
  expect planted.trees.size == 2
}

test "a thirteenth tree has to wait for another to go" {
  var planted = planted_at_gate(List.filled_by(12, i => (i - 6, 5)))
  expect planted.toggle(spot(6, 5)) == :too_many
  expect planted.toggle(spot(0, 5)) is none and planted.toggle(spot(6, 5)) is none
}

expect Planting(spot(999_999_900, -999_999_900)).start == spot(999_999_900, -999_999_900)
expect Planting(spot(5, -999_999_901)).start == gate
