// Directions that no fraction names. Zooming along one passes its best approximations in turn.
import math
import ../motion/camera { Camera, most_zoom }
import ../state/visit

table Slope | label: Str     | in_words: Str      | across_for_one_along: F64 {
  golden    | "Golden ratio" | "the golden ratio" | (1.0 + 5.0.sqrt()) / 2.0
  root_two  | "Root two"     | "root two"         | 2.0.sqrt()
  pi        | "Pi"           | "pi"               | math.pi
}

fn Slope.heading(self) -> F64 { @across_for_one_along.atan() }

// A dive ends down a lit avenue, so this says that it hasn't hit its number after all.
pub fn near_miss(eye: Camera) -> Text? {
  if eye.zoom < most_zoom { return none }
  way = try eye.faced()?.avenue
  slope = try Slope.all.first_where(
    dive => Camera { ..eye, heading: dive.heading() }.faced()?.avenue == way
  )
  miss = F64(way.east) / F64(way.north) - slope.across_for_one_along
  side = if miss > 0.0 { "above" } else { "below" }
  "{way.fraction().name()} is a near miss, about {two_figures(miss.abs())} {side} {slope.in_words}. "
    + "No avenue ever hits it exactly."
}

fn two_figures(small: F64) -> Text { small.to_fixed(1 - small.log10().floor().to_int_clamped()) }

pub view Dives() {
  <section class="stack">
    <hgroup>
      <h3>"Gaps that never become avenues"</h3>
      <p>
        "Some directions miss every planting spot. Zoom along one, and chart its near misses as they slide by."
      </p>
    </hgroup>
    <div class="row">
      for slope in Slope.all {
        heading = slope.heading()
        <button
          aria-pressed={visit.sight_line.is_diving_along(heading)}
          on.click={visit.look(gaze => gaze.toggle_dive(heading))}
        >
          {slope.label}
        </button>
      }
    </div>
  </section>
}
