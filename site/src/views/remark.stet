// A note in the sky, for a view that would mislead without one.
import ../motion/camera { Camera }
import ../state/visit
import ./dives

// When an avenue's first tree is this near, the lines beside it are only smudges on the horizon.
const lonely_depth = 0.1

live remark = if visit.sight_line.mode == :resting { remark_on(visit.eye) } else { none }

fn remark_on(eye: Camera) -> Text? {
  if eye.depth_of(try eye.faced()?.avenue) > lonely_depth { return dives.near_miss(eye) }
  "Why just one tree? It hides the rest of its line, and you've zoomed so far in that the clear "
    + "lanes beside it fill the view. Zoom out to see the other rows."
}

pub view Remark() {
  <div id="remark" role="status">
    if @remark is some(words) { <p class="glass">{words}</p> }
  </div>
}
