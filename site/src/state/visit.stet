// Where the visitor is and what she's looking at.
import ../motion/gaze { Gaze }
import ../motion/visitor { Visitor }
import ../rules/avenue { Avenue }
import ../rules/map
import ../rules/sight { Spot, gate }
import ./quest

// She begins between two avenues, so that the first one is hers to find.
pub const first_heading = 0.12

var her = Visitor(quest.saved_spot, first_heading)

// Only a walk that she takes in the numbered challenge can solve it. So the walk back to it can't,
// and nor can a walk in her own, even if another tab drops that on the way.
pub var can_solve_numbered = quest.kind == :numbered

pub live eye = @her.eye()
pub live sight_line = @her.gaze
pub live faced = @eye.faced()?.avenue
pub live is_leaning = @her.is_leaning

// The avenue that her view rests on or dives toward, unlike those that only flash past.
pub live settled_on = if @sight_line.mode is :resting | :diving and not @her.is_touring() {
  @sight_line.aimed().faced()?.avenue.fraction()
} else {
  none
}

// The spot that she's on, or is walking to.
pub live spot = @her.walk.to
pub live has_arrived = @her.walk.has_arrived()

// The middle of the map that she sees, which follows her past its edge.
pub live middle_shown = map.middle_shown(quest.current.start, @spot)

pub fn look(change: fn(edit Gaze)) { @her.look(change) }

pub fn face(tree: Spot) {
  way = Avenue.toward(tree.east - @spot.east, tree.north - @spot.north)
  look(gaze => gaze.face(way))
}

pub fn toggle_lean() { @her.toggle_lean() }

pub fn walk_to(destination: Spot) {
  @her.walk_to(destination)
  @can_solve_numbered = quest.kind == :numbered
  quest.save_spot(destination)
}

// Going back solves nothing, even if she left the numbered challenge on her way to an answer.
pub fn walk_back_to_numbered() {
  @her.walk_to(quest.saved_spot)
  @can_solve_numbered = false
}

pub fn step(east: Int, north: Int) { walk_to(@spot.moved(east, north) else return) }

// Turns her past each of these trees, which are all visible from her spot.
pub fn tour(trees: [Spot]) {
  @her.begin_tour(if prefers_less_motion() { trees[trees.size - 1..] } else { trees })
}

pub fn start_over() {
  @her = Visitor(gate, first_heading)
  @can_solve_numbered = true
}

fn prefers_less_motion() -> Bool { Window.matches_media("(prefers-reduced-motion: reduce)") }

// Someone who prefers less motion arrives at once, unless the motion is what she asked for.
fn skips_ahead() -> Bool {
  prefers_less_motion() and @sight_line.mode is not (:sweeping | :diving)
}

task move {
  run while @her.is_moving()

  var last_frame = await Window.next_frame()
  loop {
    now = await Window.next_frame()

    // A hidden tab gets no frames, so a long gap counts as a short one.
    seconds = min(now - last_frame, 250.0) / 1000.0
    @her.advance(if skips_ahead() { 10.0 } else { seconds })
    last_frame = now
  }
}
