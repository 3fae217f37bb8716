// The card under the scene, which names the avenue that she faces.
import icons { Icon }
import ../rules/avenue { Avenue }
import ../state/notebook
import ../state/visit
import ./toolbar { Tool }

pub view Caption() {
  <div class="caption glass">
    <Tool command={:previous_avenue}><Icon name={icons.chevron_left}/></Tool>
    <div class="words" aria-live={if visit.sight_line.mode == :resting { "polite" } else { "off" }}>
      if visit.faced is some(way) {
        <Named way={way}/>
      } else if notebook.charted.is_empty() {
        <p>
          <strong>"Drag to turn, slowly."</strong><small>"Stop when an avenue lights up."</small>
        </p>
      } else {
        <p>
          <strong>"Between avenues"</strong>
          <small>"Keep turning, or zoom in to open a narrower one."</small>
        </p>
      }
    </div>
    <Tool command={:next_avenue}><Icon name={icons.chevron_right}/></Tool>
  </div>
}

view Named(way: Avenue) {
  <span id="avenue">{way.fraction().name()}</span>
  <p>
    <strong>{way.fraction().in_words()}</strong>
    <small>
      "Looking {way.compass_point()}"
      if notebook.charted.has(way.fraction()) { " · on your chart" }
    </small>
  </p>
}
