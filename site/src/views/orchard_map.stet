// The map, on which the visitor picks a spot to walk to.
import browser
import ../paint/frame { Frame }
import ../paint/plan { Plan }
import ../paint/surface
import ../rules/planner
import ../state/quest
import ../state/visit
import ./commands { Command }

var size = Frame { width: 0.0, height: 0.0 }

live middle = plan.middle_for(planner.plot_middle(quest.current.start), visit.spot)

live ruled_out =
  planner.square(@middle, planner.plot_reach).filter(spot => quest.is_ruled_out(spot))

live shown = Plan {
  middle: @middle,
  standing: visit.spot,
  eye: visit.eye,
  blossoming: quest.current.trees,
  ruled_out: @ruled_out,
}

fn keep_painted(canvas: HTMLCanvasElement) {
  @size = surface.size_of(canvas)
  ResizeObserver(_ => @size = surface.size_of(canvas)).observe(canvas)
  loop {
    painted = (@shown, @size)
    @shown.paint(surface.prepare(canvas, @size), @size.width)
    await until (@shown, @size) != painted
  }
}

fn choose(event: PointerEvent) {
  visit.walk_to(@shown.spot_at(event.x / event.width, event.y / event.height) else return)
}

table step_for(key: Str) -> Command? {
  "ArrowUp"    => :north
  "ArrowDown"  => :south
  "ArrowLeft"  => :west
  "ArrowRight" => :east
  else         => none
}

// While the map has the focus, the arrows go the way that they point on it.
fn steer(event: KeyEvent) {
  if event.alt or event.ctrl or event.meta { return }
  commands.run_by_key(step_for(event.key) else return, event)
  event.prevent_default()
  event.stop_propagation()
}

pub view OrchardMap() {
  <figure>
    // A click is only a shortcut, since the arrows reach every spot too.
    <div role="presentation" on.click={choose(event)}>
      <canvas
        id="map"
        role="application"
        tabindex="0"
        aria-label="A map of the orchard. The arrow keys step north, south, west and east."
        on.mount={await keep_painted(element)}
        on.keydown={steer(event)}
      ></canvas>
    </div>
    <figcaption>
      <span class="key you">"You"</span>
      <span class="key seen">"Visible"</span>
      <span class="key unseen">"Hidden"</span>
      <span>"↑ North"</span>
    </figcaption>
  </figure>
}
