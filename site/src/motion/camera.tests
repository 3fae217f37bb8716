expect Camera {}.place_of(2, 5) == Place { side: 0.4, depth: 5.0 }
expect Camera { zoom: 4.0 }.place_of(2, 5) == Place { side: 1.6, depth: 2.5 }

expect Camera { drift_east: 1.0, drift_north: 1.0 }.place_of(2, 5)
  == Place { side: 0.25, depth: 4.0 }

expect Camera {}.place_of(2, -5) is none

expect Camera { heading: -1.4 }.nearest_row() == (-1, 0)
expect turn_between(0.1, tau - 0.1).is_near(-0.2, 1e-9)

test "the scan finds the same trees as trying every spot" (turn: u16, zoom: u8, x: i8, y: i8) {
  camera = Camera {
    heading: F64(turn) / 1000.0 - 9.0001,
    zoom: 1.0 + F64(zoom) / 32.0,
    drift_east: F64(x) / 50.0,
    drift_north: F64(y) / 50.0,
  }

  var expected = List<(Int, Int)>()
  for east in -22..=22 {
    for north in -22..=22 {
      place = camera.place_of(east, north) else continue
      if place.side.abs() <= 0.9 and place.depth <= 5.0 { expected.push((east, north)) }
    }
  }

  expect camera.trees_within(0.9, 5.0).map(tree => (tree.east, tree.north)).sorted() == expected
}

fn names(camera: Camera, spread: F64) -> Text {
  camera.openings(spread).map(opening => opening.avenue.fraction().name()).join(" ")
}

test "the simple fractions are open without zooming" {
  expect names(Camera { heading: pi / 8.0 }, 0.42) == "0/1 1/5 1/4 1/3 2/5 1/2 3/5 2/3 3/4 1/1"
}

test "zooming in opens narrower avenues between them" {
  expect names(Camera { heading: 0.42, zoom: 4.0 }, 0.2) == "2/5 3/7 4/9 1/2"
  expect names(Camera { heading: pi.atan(), zoom: 4096.0 }, 0.01) == "355/113"
}

// Tries every direction, where the camera only scans a wedge.
fn plain_openings(heading: F64, zoom: F64, spread: F64) -> List<(Int, Int)> {
  longest_stride = 6.0 * zoom.sqrt()
  reach = longest_stride.to_int_clamped()
  var found = List<(F64, Int, Int)>()
  for east in -reach..=reach {
    for north in -reach..=reach {
      if F64(east).hypot(F64(north)) > longest_stride { continue }
      angle = F64(east).atan2(F64(north)) - heading
      side = angle.tan() * zoom
      if side.abs() <= spread and angle.cos() > 0.0 and east.gcd(north) == 1 {
        found.push((side, east, north))
      }
    }
  }

  found.sorted_by(it => it.0).map(((_, east, north)) => (east, north))
}

test "every avenue that's wide enough is open, and no other, at each zoom and all round" {
  (heading, zoom) = (0.12 + 0.8 * F64(each(0..8)), 2.0.powi(each(0..=14)))
  open =
    Camera { heading, zoom }.openings(0.75).map(it => (Int(it.avenue.east), Int(it.avenue.north)))
  expect open == plain_openings(heading, zoom, 0.75)
}

test "the chart's limit is the zoom's, all along the edge" {
  for across in 1..768 {
    last_along = (768.0 * 768.0 - F64(across * across)).sqrt().to_int_clamped()
    for along in [last_along, last_along + 1] {
      if across.gcd(along) != 1 { continue }
      way = Avenue.toward(across, along)
      faced = Camera { heading: way.heading(), zoom: most_zoom }.faced()?.avenue
      expect can_open(way.fraction()) == (along == last_along)
      expect (faced == way) == (along == last_along)
    }
  }
}

test "turning never opens or closes an avenue in view, even one that's exactly on the limit" (
  east: i8,
  north: i8,
) {
  if east == 0 and north == 0 { return }
  way = Avenue.toward(east, north)
  zoom = zoom_for(way, open_depth)
  is_open = [0.0, 1e-9, -0.01, 0.2, -0.7].map(side => {
    heading = way.heading() - (side / zoom).atan()
    Camera { heading, zoom }.openings(0.75).any(opening => opening.avenue == way)
  })

  expect is_open.all(it => it == is_open[0])
}
