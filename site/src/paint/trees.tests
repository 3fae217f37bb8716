import math { pi }
import ../motion/walk { Walk }
import ../rules/sight { farthest, gate }

fn straight_ahead(camera: Camera) -> Int {
  in_view(camera, 0.02, []).count(tree => tree.place.side.abs() < 0.02)
}

test "from a planting spot, only the first tree of a line is painted" {
  expect straight_ahead(Camera {}) == 1
  expect straight_ahead(Camera { drift_east: 0.01 }) == 41
  expect straight_ahead(Camera { drift_north: 0.01, heading: pi / 2.0 }) == 41
}

test "no painted tree is exactly behind another" (spot: Spot, turn: u8, doublings: u8) {
  camera = Camera { spot, heading: F64(turn), zoom: 2.0.powi(doublings % 15) }
  sides = in_view(camera, 0.1, []).map(tree => tree.place.side).sorted()
  for i in 1..sides.size { expect sides[i] - sides[i - 1] > 1e-5 }
}

test "a challenge's tree is pink, and isn't painted while it's hidden" {
  camera = Camera { spot: Spot { east: 10, north: 10 } }
  pink_trees = [Spot { east: 12, north: 15 }, Spot { east: 8, north: 14 }]
  pink = in_view(camera, 0.7, pink_trees).filter(tree => tree.bloom == :pink)
  expect pink.map(tree => tree.place) == [Place { side: 0.4, depth: 5.0 }]
}

// A plain model of the view, which shares no code with the camera or the rule. It paces out the
// ground half a row at a time, and so passes every tree. It keeps those whose crowns reach into
// the view. While she walks, none is hidden.
fn visible_places(heading: F64, zoom: F64, spread: F64, is_walking: Bool = false) -> List<Place> {
  (sine, cosine) = (heading.sin(), heading.cos())
  paces_aside = (84.0 / zoom.sqrt()).to_int_clamped() + 2
  var passed = Set<(Int, Int)>()
  for ahead in 0..=(84.0 * zoom.sqrt()).to_int_clamped() + 1 {
    for aside in -paces_aside..=paces_aside {
      east = (F64(ahead) * sine + F64(aside) * cosine) / 2.0
      north = (F64(ahead) * cosine - F64(aside) * sine) / 2.0
      passed.add((east.round().to_int_clamped(), north.round().to_int_clamped()))
    }
  }

  var places = List<Place>()
  for (east, north) in passed {
    angle = F64(east).atan2(F64(north)) - heading
    depth = F64(east).hypot(F64(north)) * angle.cos() / zoom.sqrt()
    side = angle.tan() * zoom
    if (is_walking or east.gcd(north) == 1)
        and 0.3 / zoom.sqrt() < depth < 42.0
        and side.abs() <= spread + 0.3 / depth {
      // Zooming brings no tree closer than 0.95 of a row.
      places.push(Place { side, depth: max(depth, min(depth * zoom.sqrt(), 0.95)) })
    }
  }

  places
}

// Those of `places` that aren't among the others.
fn missing(places: [Place], others: [Place]) -> List<Place> {
  in_order = others.sorted_by(other => other.side)
  places.filter(place => {
    from = in_order.partition_point(other => other.side < place.side - 1e-7)
    to = in_order.partition_point(other => other.side <= place.side + 1e-7)
    not in_order[from..to].any(other => other.depth.is_near(place.depth, 1e-7))
  })
}

fn expect_just_the_visible_trees(camera: Camera, spread: F64) {
  painted = in_view(camera, spread, [])
  places = painted.map(tree => tree.place)
  visible = visible_places(camera.heading, camera.zoom, spread)
  expect missing(places, visible) == []

  // All that may be left out is the fringe of a tree beside her, whose trunk is far out of view.
  expect missing(visible.filter(place => place.side.abs() < spread + 0.2), places) == []

  // They go from back to front, and only the haze thins them.
  expect places.is_sorted_by(place => -place.depth)
  expect painted.all(tree => tree.opacity.is_near(min((42.0 - tree.place.depth) / 12.0, 1.0), 1e-9))
}

test "every visible tree in view is painted, and no other, at each zoom and all round" {
  heading = 0.12 + 0.8 * F64(each(0..8))
  expect_just_the_visible_trees(Camera { heading, zoom: 2.0.powi(each(0..=14)) }, 0.75)
}

test "the same holds from any spot, in any window" (
  east: i16,
  north: i16,
  turn: u16,
  closeness: u8,
  width: u8,
) {
  camera = Camera {
    spot: Spot { east: 30_000 * Int(east) + 1, north: Int(north) },
    heading: F64(turn) / 1000.0 - 9.0001,
    zoom: 2.0.pow(14.0 * F64(closeness) / 255.0),
  }

  expect_just_the_visible_trees(camera, 0.75 - F64(width) / 400.0)
}

test "the trees end only at the orchard's edge" {
  expect straight_ahead(Camera { spot: Spot { east: 0, north: farthest - 1 } }) == 1
  expect straight_ahead(Camera { spot: Spot { east: 0, north: farthest } }) == 0
}

test "halfway through a long walk, the row that she's following is still there" {
  var walk = Walk.standing_at(Spot { east: 0, north: -200 })
  walk.head_for(gate)
  walk.advance(1.5)
  expect straight_ahead(walk.eye()) == 41
}

test "however far a walk has taken her, each tree in view within 59 rows is painted" (
  east: i16,
  north: i16,
  turn: u16,
  doublings: u8,
) {
  if east == 0 and north == 0 { return }
  (heading, zoom) = (F64(turn) / 1000.0 - 9.0001, 2.0.powi(doublings % 10))
  camera = Camera { drift_east: F64(east), drift_north: F64(north), heading, zoom }
  painted = in_view(camera, 0.75, []).map(tree => tree.place)
  standing = visible_places(heading, zoom, 0.75, is_walking: true)
  near = standing.filter(place => place.side.abs() < 0.95 and place.depth * zoom.sqrt() < 59.0)
  expect missing(near, painted) == [] and missing(painted, standing) == []
}
