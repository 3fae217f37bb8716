import ./samples { spot }
import ./sight { gate }

test "the map follows her just as far as she has gone past its edge, on any side" {
  expect middle_shown(gate, each(gate, spot(-6, -2), spot(6, 10))) == spot(0, 4)
  expect middle_shown(gate, spot(7, 3)) == spot(1, 4)
  expect middle_shown(gate, spot(0, 13)) == spot(0, 7)
  expect middle_shown(spot(20, -1), spot(10, -5)) == spot(16, 1)
}
