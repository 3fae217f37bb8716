// A note in the sky, for a view that would mislead without one.
import ../state/visit
import ./dives

live remark = if visit.sight_line.mode == :resting { dives.near_miss(visit.eye) } else { none }

pub view Remark() {
  <div id="remark" role="status">
    if @remark is some(words) { <p class="glass">{words}</p> }
  </div>
}
