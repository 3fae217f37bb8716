// The buttons that turn and zoom the view.
import icons { Icon }
import ../motion/camera { most_zoom }
import ../rules/sight { gate }
import ../state/visit
import ./commands { Command }

live zoom = visit.sight_line.aimed_zoom
live is_sweeping = visit.sight_line.mode == :sweeping
live degrees = visit.eye.heading.to_degrees().round().to_int_clamped().floor_mod(360)

fn magnification(times: F64) -> Text {
  if times < 10.0 {
    "×{times.to_fixed(1)}"
  } else {
    "×{times.round().to_int_clamped().with_commas()}"
  }
}

pub view Toolbar() {
  <div class="toolbar">
    <div class="glass" role="group" aria-label="Turning">
      <Tool command={:sweep} aria-pressed={@is_sweeping}>
        <Icon name={if @is_sweeping { icons.pause } else { icons.play }}/>
        <span class="wordy">"Turn slowly"</span>
        <span id="bearing">"{@degrees}°"</span>
      </Tool>
    </div>
    <p id="position" class="glass">
      <Icon name={icons.map_pin}/>
      if visit.spot == gate { "At the gate" } else { {gate.directions_to(visit.spot)} }
    </p>
    <div class="glass" role="group" aria-label="Zoom">
      <Tool command={:zoom_out} disabled={@zoom <= 1.0}><Icon name={icons.minus}/></Tool>
      <Tool command={:unzoom}><span id="zoom">{magnification(@zoom)}</span></Tool>
      <Tool command={:zoom_in} disabled={@zoom >= most_zoom}><Icon name={icons.plus}/></Tool>
    </div>
  </div>
}

pub view Tool(command: Command, children: view(), ...button) {
  <button
    class="ghost"
    aria-label={command.label}
    data-tip={command.label}
    on.click={commands.run(command)}
    ...
  >
    children()
  </button>
}
