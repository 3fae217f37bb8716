// Turns places in the view into pixels.

// Heights are in rows, like every other distance.
pub const eye_height = 0.3

pub data Frame { width: F64, height: F64 }

// The focal length in pixels. A wide window sees no more than 75 degrees.
pub fn Frame.focal(self) -> F64 { max(max(@width / 1.5, @height * 0.95), 1.0) }

// How far the view reaches on each side of its middle, in focal lengths.
pub fn Frame.spread(self) -> F64 { max(@width, 1.0) / 2.0 / @focal() }

pub fn Frame.horizon(self) -> F64 { (@height * 0.53).round() }

pub fn Frame.x(self, side: F64) -> F64 { @width / 2.0 + side * @focal() }

pub fn Frame.side_at(self, x: F64) -> F64 { (x - @width / 2.0) / @focal() }

// Where something this far above the ground appears.
pub fn Frame.y(self, depth: F64, above_ground: F64 = 0.0) -> F64 {
  @horizon() + (eye_height - above_ground) * @focal() / depth
}
