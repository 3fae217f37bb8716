fn straight_ahead(camera: Camera) -> Int {
  in_view(camera, 0.02, []).count(tree => tree.place.side.abs() < 0.02)
}

test "from a planting spot, only the first tree of a line is painted" {
  expect straight_ahead(Camera {}) == 1
  expect straight_ahead(Camera { drift_east: 0.01 }) == 41
}

test "no painted tree is exactly behind another" (spot: Spot, turn: u8, doublings: u8) {
  camera = Camera { spot, heading: F64(turn), zoom: 2.0.powi(doublings % 15) }
  sides = in_view(camera, 0.1, []).map(tree => tree.place.side).sorted()
  for i in 1..sides.size { expect sides[i] - sides[i - 1] > 1e-5 }
}

test "a blossoming tree is pink, and isn't painted while it's hidden" {
  camera = Camera { spot: Spot { east: 10, north: 10 } }
  blossoming = [Spot { east: 12, north: 15 }, Spot { east: 8, north: 14 }]
  pink = in_view(camera, 0.7, blossoming).filter(tree => tree.bloom == :pink)
  expect pink.map(tree => tree.place) == [Place { side: 0.4, depth: 5.0 }]
}
