// How the visitor walks from one planting spot to another.
import ../rules/sight { Spot }
import ./camera { Camera }

pub type Walk {
  pub readonly to: Spot,
  // Where her eye was when she set off, which is between spots if she changed her mind on the way.
  from: Camera,
  progress: F64,
}

pub fn Walk.standing_at(spot: Spot) -> Walk {
  Walk { to: spot, from: Camera { spot }, progress: 1.0 }
}

pub fn Walk.has_arrived(self) -> Bool { @progress >= 1.0 }

pub fn Walk.head_for(edit self, spot: Spot) {
  if spot != @to { self = Walk { to: spot, from: @eye(), progress: 0.0 } }
}

// A longer walk is brisker, and none takes more than three seconds.
pub fn Walk.advance(edit self, seconds: F64) {
  duration = (0.7 * F64(@from.spot.steps_to(@to)).sqrt()).clamp(0.5, 3.0)
  @progress = min(@progress + seconds / duration, 1.0)
}

// Her position, measured from the nearer end of the walk, since that decides which trees are
// hidden.
pub fn Walk.eye(self) -> Camera {
  (east, north) = (F64(@to.east - @from.spot.east), F64(@to.north - @from.spot.north))
  left = 1.0 - @progress * @progress * (3.0 - 2.0 * @progress)
  drift_east = (@from.drift_east - east) * left
  drift_north = (@from.drift_north - north) * left
  if left < 0.5 { return Camera { spot: @to, drift_east, drift_north } }
  Camera { spot: @from.spot, drift_east: drift_east + east, drift_north: drift_north + north }
}
