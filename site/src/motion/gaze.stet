// How the visitor turns and zooms. Her view glides to where she aims it, and if that's close to an
// avenue, it comes to rest on the avenue.
import ../rules/avenue { Avenue }
import ./camera { Camera, most_zoom, turn_between }

const glide_rate = 9.0    // How many times a second the distance that's left shrinks by e.
const sweep_speed = 0.07  // Focal lengths a second.
const dive_rate = 0.5     // How many times a second the zoom grows by e.

pub type Mode = resting | gliding | held | sweeping | diving

pub type Gaze {
  pub readonly heading: F64,
  pub readonly zoom: F64 = 1.0,
  pub readonly mode: Mode = :resting,
  pub readonly aimed_heading: F64,
  pub readonly aimed_zoom: F64 = 1.0,
}

pub fn Gaze.new(heading: F64) -> Gaze { Gaze { heading, aimed_heading: heading } }

// The view that she'll have once the glide is over.
pub fn Gaze.aimed(self) -> Camera { Camera { heading: @aimed_heading, zoom: @aimed_zoom } }

pub fn Gaze.aim(edit self, heading: F64, zoom: F64) {
  @aimed_heading = @heading + turn_between(@heading, heading)
  @aimed_zoom = zoom.clamp(1.0, most_zoom)
  @mode = :gliding
}

// Turns to an avenue, and zooms only if it would otherwise be too narrow or too wide to make out.
pub fn Gaze.face(edit self, way: Avenue) {
  is_clear = 0.9 <= @aimed().depth_of(way) < camera.open_depth
  @aim(way.heading(), if is_clear { @aimed_zoom } else { camera.zoom_for(way, 3.0) })
}

// Turns to the next open avenue on the right, or on the left if `direction` is -1.
pub fn Gaze.face_next(edit self, direction: F64) {
  loop {
    beyond = @aimed().openings(0.9).filter(opening => opening.side * direction > 0.001)
    if beyond.min_by(opening => opening.side.abs()) is some(next) {
      return @aim(next.avenue.heading(), @aimed_zoom)
    }

    // She's zoomed far into a wide avenue. Without any zoom, there's always another in view.
    @zoom_by(0.5)
  }
}

// Turns by a share of the view, and so more finely when she's zoomed in.
pub fn Gaze.turn(edit self, side: F64) { @aim(@aimed_heading + side / @aimed_zoom, @aimed_zoom) }

// Whatever is at `side` stays there.
pub fn Gaze.zoom_by(edit self, factor: F64, side: F64 = 0.0) {
  zoom = (@aimed_zoom * factor).clamp(1.0, most_zoom)
  @aim(@aimed().heading_at(side) - (side / zoom).atan(), zoom)
}

pub fn Gaze.zoom_out_fully(edit self) { @aim(@aimed_heading, 1.0) }

// Follows a drag or a pinch at once, so that what was at `from` is now at `to`.
pub fn Gaze.pull(edit self, from: F64, to: F64, factor: F64) {
  grabbed = @heading + (from / @zoom).atan()
  @zoom = (@zoom * factor).clamp(1.0, most_zoom)
  @heading = grabbed - (to / @zoom).atan()
  @aim(@heading, @zoom)
  @mode = :held
}

// `fling` is how much farther the view coasts.
pub fn Gaze.let_go(edit self, fling: F64) {
  if @mode == :held { @turn(fling) }
}

pub fn Gaze.toggle_sweep(edit self) {
  if @mode == :sweeping { @turn(0.0) } else { @mode = :sweeping }
}

// Zooms slowly all the way in, without being drawn onto any avenue.
pub fn Gaze.toggle_dive(edit self, heading: F64) {
  if @is_diving_along(heading) { return @turn(0.0) }
  @aim(heading, 1.0)
  @mode = :diving
}

pub fn Gaze.is_diving_along(self, heading: F64) -> Bool {
  @mode == :diving and turn_between(@aimed_heading, heading).abs() < 1e-9
}

pub fn Gaze.is_moving(self) -> Bool { @mode is not (:resting | :held) }

pub fn Gaze.advance(edit self, seconds: F64) {
  match @mode {
    :resting | :held => return
    :sweeping => @aimed_heading += sweep_speed * seconds / @aimed_zoom
    :diving if @aimed_zoom >= most_zoom => @mode = :gliding
    :diving => @aimed_zoom = min(@aimed_zoom * (dive_rate * seconds).exp(), most_zoom)
    :gliding => {}
  }

  @glide(1.0 - (-glide_rate * seconds).exp())
  if @mode == :gliding { @settle() }
}

// The view's width glides with its heading, which keeps the point that she zooms about in place. A
// long turn widens it for a while, or the trunks would only flicker.
fn Gaze.glide(edit self, share: F64) {
  @heading += (@aimed_heading - @heading) * share
  width = max(1.0 / @aimed_zoom, min(0.4 * (@aimed_heading - @heading).abs(), 1.0))
  @zoom = 1.0 / (1.0 / @zoom + (width - 1.0 / @zoom) * share)
}

fn Gaze.settle(edit self) {
  if @distance_left() > 0.01 { return }
  if @aimed().faced() is some(near) { @aim(near.avenue.heading(), @aimed_zoom) }
  if @distance_left() > 0.0005 { return }
  @heading = @aimed_heading
  @zoom = @aimed_zoom
  @mode = :resting
}

fn Gaze.distance_left(self) -> F64 {
  max((@aimed_heading - @heading).abs() * @zoom, (@zoom / @aimed_zoom - 1.0).abs() / 2.0)
}
