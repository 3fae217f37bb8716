// The card under the scene, which names the avenue that she faces.
import icons { Icon }
import ../rules/avenue { Avenue, Fraction }
import ../state/notebook
import ../state/nursery
import ../state/visit
import ./toolbar { Tool }

pub view Caption() {
  <div class="caption glass">
    <Tool command={:previous_avenue}><Icon name={icons.chevron_left}/></Tool>
    <div class="words" aria-live={if visit.sight_line.mode == :resting { "polite" } else { "off" }}>
      if visit.faced is some(way) {
        <Named way={way}/>
      } else if notebook.charted.is_empty() {
        <p>
          <strong>"Drag to turn, slowly."</strong><small>"Stop when an avenue lights up."</small>
        </p>
      } else {
        <p>
          <strong>"Between avenues"</strong>
          <small>"Keep turning, or zoom in to open a narrower one."</small>
        </p>
      }
    </div>
    if visit.faced is some(way) {
      <div class="actions">
        <button
          class="small"
          aria-pressed={visit.is_leaning}
          disabled={not visit.has_arrived}
          on.click={visit.toggle_lean()}
        >
          <Icon name={icons.eye}/><span>"Look behind it"</span>
        </button>
        <button class="small" disabled={nursery.is_open} on.click={visit.step(way.east, way.north)}>
          <Icon name={icons.footprints}/><span>"Walk down it"</span>
        </button>
      </div>
    }
    <Tool command={:next_avenue}><Icon name={icons.chevron_right}/></Tool>
  </div>
}

view Named(way: Avenue) {
  <span id="avenue">{way.fraction().name()}</span>
  <p>
    <strong>{way.fraction().in_words()}</strong>
    <small>
      if visit.is_leaning {
        {hidden_trees(way.fraction())}
      } else {
        "Looking {way.compass_point()}"
        if notebook.charted.has(way.fraction()) { " · on your chart" }
      }
    </small>
  </p>
}

fn hidden_trees(name: Fraction) -> Text {
  "The tree at {name.tree(1)} hides {name.tree(2)}, {name.tree(3)} and so on forever"
}
