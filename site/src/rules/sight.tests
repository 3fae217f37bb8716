import ./samples { spot }

expect is_visible(gate, spot(2, 5))
expect is_visible(gate, spot(0, -1))
expect not is_visible(gate, spot(4, 10))
expect not is_visible(gate, spot(-2, 0))
expect not is_visible(gate, gate)
expect is_visible(spot(1, 0), spot(4, 10))

expect visibility_in_words(spot(1, 1), spot(3, 6)) == "Visible"
expect visibility_in_words(spot(1, 1), spot(-11, 19)) == "Hidden: factor of 6"
expect visibility_in_words(spot(1, 1), spot(1, -1)) == "Hidden: factor of 2"
expect visibility_in_words(spot(1, 1), spot(1, 1)) == "You're in its place"

expect blocker(spot(1, 1), spot(-5, 10)) == spot(-1, 4)
expect blocker(gate, spot(2, 5)) is none
expect blocker(spot(-farthest, 0), spot(farthest, 0)) == spot(1 - farthest, 0)

expect spot(3, 4).moved(-1, 2) == spot(2, 6)
expect spot(farthest, 0).moved(1, 0) is none

// This is four times the 63 coprime pairs up to ten, and the four nearest trees.
test "256 of the trees within ten rows are visible, wherever she stands" (east: i16, north: i16) {
  var count = 0
  for x in -10..=10 {
    for y in -10..=10 {
      if is_visible(spot(east, north), spot(x + east, y + north)) { count += 1 }
    }
  }

  expect count == 256
}
