// Directions that no fraction names. Zooming along one passes its best approximations in turn.
import math
import ../state/visit

table Slope | label: Str     | across_for_one_along: F64 {
  golden    | "Golden ratio" | (1.0 + 5.0.sqrt()) / 2.0
  root_two  | "Root two"     | 2.0.sqrt()
  pi        | "Pi"           | math.pi
}

pub view Dives() {
  <section class="stack">
    <hgroup>
      <h3>"Gaps that never become avenues"</h3>
      <p>
        "Some directions miss every planting spot. Zoom along one, and chart its near misses as they slide by."
      </p>
    </hgroup>
    <div class="row">
      for slope in Slope.all {
        heading = slope.across_for_one_along.atan()
        <button
          aria-pressed={visit.sight_line.is_diving_along(heading)}
          on.click={visit.look(gaze => gaze.toggle_dive(heading))}
        >
          {slope.label}
        </button>
      }
    </div>
  </section>
}
