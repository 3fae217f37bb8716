import ../rules/sight { gate }

fn Visitor.finish(edit self) {
  for _ in 0..100 { @advance(0.05) }
  expect not @is_moving()
}

test "leaning fans out the trees that were in line, and turning away ends it" {
  var visitor = Visitor(gate, Avenue.toward(3, 4).heading())
  visitor.toggle_lean()
  visitor.finish()
  sides = [1, 2, 4].filter_map(times => visitor.eye().place_of(3 * times, 4 * times)?.side)
  expect sides.map(side => side.round_to(6)) == [-0.2, -0.1, -0.05]

  visitor.look(gaze => gaze.turn(0.1))
  visitor.finish()
  expect visitor.eye().drift_east == 0.0 and visitor.eye().drift_north == 0.0
}

test "she can't lean between avenues, or while she walks" {
  var visitor = Visitor(gate, 0.1)
  visitor.toggle_lean()
  expect not visitor.is_leaning

  visitor = Visitor(gate, 0.0)
  visitor.walk_to(Spot { east: 0, north: 1 })
  visitor.toggle_lean()
  expect not visitor.is_leaning
}
