// Where the visitor's eye is, and what falls within her view.
//
// Zooming in by z spreads directions apart by z, but makes trees only √z times larger. So gaps open
// faster than trunks thicken, and about as many trees are in view at every zoom.
import math { pi, tau }
import ../rules/avenue { Avenue, Fraction }
import ../rules/sight { Spot, gate }

pub const most_zoom = 16_384.0

// Beyond this apparent depth, trees are lost in the haze.
pub const haze_depth = 42.0

// An avenue is open once its first tree seems no farther off than this.
pub const open_depth = 6.0

// She faces an avenue that's within this many focal lengths of the middle.
const facing_spread = 0.022

pub data Camera {
  spot: Spot = gate,
  // How far the eye is from that spot, while she walks or leans.
  drift_east: F64 = 0.0,
  drift_north: F64 = 0.0,
  heading: F64 = 0.0,  // In radians, clockwise from north.
  zoom: F64 = 1.0,
}

// Where something appears: how far right of the middle, in focal lengths, and how many rows away.
pub data Place { side: F64, depth: F64 }

// A tree in the view, by its offsets from the camera's spot.
pub data Sighting { east: Int, north: Int, place: Place }

// It's none for a point that isn't ahead of the eye.
pub fn Camera.place_of(self, east: Int, north: Int) -> Place? {
  (x, y) = (F64(east) - @drift_east, F64(north) - @drift_north)
  (sine, cosine) = (@heading.sin(), @heading.cos())
  ahead = x * sine + y * cosine
  if ahead < 0.01 { return none }
  Place { side: (x * cosine - y * sine) / ahead * @zoom, depth: ahead / @zoom.sqrt() }
}

// Every tree within `spread` of the middle of the view and no deeper than `depth`, hidden or not.
pub fn Camera.trees_within(self, spread: F64, depth: F64) -> List<Sighting> {
  require 0.0 < spread < 1.0

  // The view is a thin wedge, so go through the rows that it crosses most squarely.
  quarters = (@heading / (pi / 2.0)).round()
  slant = @heading - quarters * pi / 2.0
  (ahead_east, ahead_north) = @nearest_row()
  eye_ahead = @drift_east * F64(ahead_east) + @drift_north * F64(ahead_north)
  eye_right = @drift_east * F64(ahead_north) - @drift_north * F64(ahead_east)
  half_angle = (spread / @zoom).atan()
  (left, right) = ((slant - half_angle).tan(), (slant + half_angle).tan())
  reach = depth * @zoom.sqrt() / half_angle.cos()

  var found = List<Sighting>()
  for row in round_up(eye_ahead)..round_up(eye_ahead + reach) {
    distance = F64(row) - eye_ahead
    for column in round_up(eye_right + left * distance)..round_up(eye_right + right * distance) {
      east = row * ahead_east + column * ahead_north
      north = row * ahead_north - column * ahead_east
      place = @place_of(east, north) else continue
      if place.depth <= depth { found.push(Sighting { east, north, place }) }
    }
  }

  found
}

fn round_up(x: F64) -> Int { x.ceil().to_int_clamped() }

// One step north, east, south or west, whichever is closest to the way she faces.
pub fn Camera.nearest_row(self) -> (Int, Int) {
  match (@heading / (pi / 2.0)).round().to_int_clamped().floor_mod(4) {
    0 => (0, 1)
    1 => (1, 0)
    2 => (0, -1)
    else => (-1, 0)
  }
}

// An avenue that's wide enough to see, and where it meets the horizon.
pub data Opening { avenue: Avenue, side: F64 }

// From left to right. Avenues are directions, so it doesn't matter where the eye is.
pub fn Camera.openings(self, spread: F64) -> List<Opening> {
  var found = List<Opening>()

  // The scan rounds differently at each heading, so it overshoots, and `depth_of` decides.
  for tree in Camera { heading: @heading, zoom: @zoom }.trees_within(spread, open_depth + 1e-6) {
    if tree.east.gcd(tree.north) != 1 { continue }
    opening = Opening { avenue: Avenue.toward(tree.east, tree.north), side: tree.place.side }
    if @depth_of(opening.avenue) <= open_depth { found.push(opening) }
  }

  found.sorted_by(opening => opening.side)
}

// The avenue that she's looking down, if there's one close to the middle of the view.
pub fn Camera.faced(self) -> Opening? {
  @openings(facing_spread).min_by(opening => opening.side.abs())
}

pub fn Camera.heading_at(self, side: F64) -> F64 { @heading + (side / @zoom).atan() }

// How far off an avenue's first tree seems when she faces it.
pub fn Camera.depth_of(self, way: Avenue) -> F64 { way.stride() / @zoom.sqrt() }

// The zoom that brings an avenue's first tree to this depth, or as near to it as can be.
pub fn zoom_for(way: Avenue, depth: F64) -> F64 {
  (way.stride() / depth).powi(2).clamp(1.0, most_zoom)
}

// Whether zooming can ever open this avenue.
pub fn can_open(name: Fraction) -> Bool {
  Camera { zoom: most_zoom }.depth_of(name.avenue_near(0.0)) < open_depth
}

// The shorter way round from one heading to another.
pub fn turn_between(from: F64, to: F64) -> F64 { (to - from + pi).floor_mod(tau) - pi }
