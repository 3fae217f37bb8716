// The visitor: her walk, her gaze, and how far she leans to see behind a tree.
import ../rules/avenue { Avenue }
import ../rules/sight { Spot }
import ./camera { Camera }
import ./gaze { Gaze }
import ./walk { Walk }

// To look behind a tree, she zooms until it's this deep, and seems to lean this many rows aside.
const peeking_depth = 1.5
const full_lean = 0.3
const lean_seconds = 0.9

// On a tour, she has this long to turn to each tree and see it.
const seconds_a_tree = 0.8

pub type Visitor {
  pub readonly walk: Walk,
  pub readonly gaze: Gaze,
  pub readonly is_leaning: Bool = false,
  lean: F64 = 0.0,          // From 0 to 1.
  tour: List<Avenue> = [],  // The ways that she has yet to be turned.
  seconds_to_next_turn: F64 = 0.0,
}

pub fn Visitor.new(spot: Spot, heading: F64) -> Visitor {
  Visitor { walk: Walk.standing_at(spot), gaze: Gaze(heading) }
}

pub fn Visitor.eye(self) -> Camera {
  position = @walk.eye()
  aside = full_lean * @lean * @lean * (3.0 - 2.0 * @lean) / @gaze.zoom.sqrt()
  Camera {
    spot: position.spot,
    drift_east: position.drift_east + aside * @gaze.heading.cos(),
    drift_north: position.drift_north - aside * @gaze.heading.sin(),
    heading: @gaze.heading,
    zoom: @gaze.zoom,
  }
}

pub fn Visitor.look(edit self, change: fn(edit Gaze)) {
  @is_leaning = false
  @tour.clear()
  change(edit @gaze)
}

// Once she has arrived, this turns her to each tree in order. Any move of her own ends it.
pub fn Visitor.begin_tour(edit self, trees: [Spot]) {
  from = @walk.to
  @is_leaning = false
  @tour = trees.map(tree => Avenue.toward(tree.east - from.east, tree.north - from.north))
  @seconds_to_next_turn = 0.0
}

// The tour is over as the last turn begins, so she comes to rest there as after any other turn.
pub fn Visitor.is_touring(self) -> Bool { not @tour.is_empty() }

fn Visitor.advance_tour(edit self, seconds: F64) {
  if not @is_touring() or not @walk.has_arrived() { return }
  @seconds_to_next_turn -= seconds
  if @seconds_to_next_turn > 0.0 { return }
  @gaze.face(@tour.remove(0))
  @seconds_to_next_turn = seconds_a_tree
}

// Magnified trunks would go by too fast to follow, so she zooms out unless she walks straight
// ahead.
pub fn Visitor.walk_to(edit self, spot: Spot) {
  if spot == @walk.to { return }
  way = Avenue.toward(spot.east - @walk.to.east, spot.north - @walk.to.north)
  if @gaze.aimed().faced()?.avenue == way { @gaze.face(way) } else { @gaze.zoom_out_fully() }
  @is_leaning = false
  @tour.clear()
  @walk.head_for(spot)
}

pub fn Visitor.toggle_lean(edit self) {
  way = @gaze.aimed().faced()?.avenue else return
  if not @walk.has_arrived() { return }
  @is_leaning = not @is_leaning
  @tour.clear()
  if @is_leaning {
    @gaze.aim(way.heading(), camera.zoom_for(way, peeking_depth))
  }
}

fn Visitor.aimed_lean(self) -> F64 {
  if @is_leaning { 1.0 } else { 0.0 }
}

pub fn Visitor.is_moving(self) -> Bool {
  @gaze.is_moving() or not @walk.has_arrived() or @lean != @aimed_lean() or @is_touring()
}

pub fn Visitor.advance(edit self, seconds: F64) {
  @gaze.advance(seconds)
  @walk.advance(seconds)
  @advance_tour(seconds)
  step = max(seconds, 0.0) / lean_seconds
  @lean = @aimed_lean().clamp(@lean - step, @lean + step)
}
