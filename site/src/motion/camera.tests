expect Camera {}.place_of(2, 5) == Place { side: 0.4, depth: 5.0 }
expect Camera { zoom: 4.0 }.place_of(2, 5) == Place { side: 1.6, depth: 2.5 }

expect Camera { drift_east: 1.0, drift_north: 1.0 }.place_of(2, 5)
  == Place { side: 0.25, depth: 4.0 }

expect Camera {}.place_of(2, -5) is none

expect Camera { heading: -1.4 }.nearest_row() == (-1, 0)
expect turn_between(0.1, tau - 0.1).is_near(-0.2, 1e-9)

test "the scan finds the same trees as trying every spot" (turn: u16, zoom: u8, x: i8, y: i8) {
  camera = Camera {
    heading: F64(turn) / 1000.0 - 9.0001,
    zoom: 1.0 + F64(zoom) / 32.0,
    drift_east: F64(x) / 50.0,
    drift_north: F64(y) / 50.0,
  }

  var expected = List<(Int, Int)>()
  for east in -22..=22 {
    for north in -22..=22 {
      place = camera.place_of(east, north) else continue
      if place.side.abs() <= 0.9 and place.depth <= 5.0 { expected.push((east, north)) }
    }
  }

  expect camera.trees_within(0.9, 5.0).map(tree => (tree.east, tree.north)).sorted() == expected
}

fn names(camera: Camera, spread: F64) -> Text {
  camera.openings(spread).map(opening => opening.avenue.fraction().name()).join(" ")
}

test "the simple fractions are open without zooming" {
  expect names(Camera { heading: pi / 8.0 }, 0.42) == "0/1 1/5 1/4 1/3 2/5 1/2 3/5 2/3 3/4 1/1"
}

test "zooming in opens narrower avenues between them" {
  expect names(Camera { heading: 0.42, zoom: 4.0 }, 0.2) == "2/5 3/7 4/9 1/2"
  expect names(Camera { heading: pi.atan(), zoom: 4096.0 }, 0.01) == "355/113"
}
