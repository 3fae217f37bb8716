import ../rules/sight { gate }

fn Walk.position(self) -> (F64, F64) {
  eye = @eye()
  (F64(eye.spot.east) + eye.drift_east, F64(eye.spot.north) + eye.drift_north)
}

test "halfway through a walk, she's halfway there" {
  var walk = Walk.standing_at(gate)
  walk.head_for(Spot { east: -1, north: 3 })
  walk.advance(0.7)
  expect walk.position() == (-0.5, 1.5) and not walk.has_arrived()
}

test "changing her mind never makes her jump, and she ends exactly on a spot" (
  legs: List<(i8, i8, u8)>,
) {
  var walk = Walk.standing_at(gate), last = gate
  for (east, north, time) in legs {
    before = walk.position()
    last = Spot { east, north }
    walk.head_for(last)
    expect (walk.position().0 - before.0).hypot(walk.position().1 - before.1) < 1e-9
    walk.advance(F64(time) / 100.0)
  }

  walk.advance(3.0)
  expect walk.has_arrived() and walk.eye() == Camera { spot: last }
}
