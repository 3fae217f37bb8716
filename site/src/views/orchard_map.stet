// The map, on which the visitor picks a spot to walk to.
import browser
import ../paint/frame { Frame }
import ../paint/plan { Plan }
import ../paint/surface
import ../rules/planner
import ../state/quest
import ../state/visit

var size = Frame { width: 0.0, height: 0.0 }

live middle = plan.middle_for(planner.plot_middle(quest.current.start), visit.spot)

live ruled_out =
  planner.square(@middle, planner.plot_reach).filter(spot => quest.is_ruled_out(spot))

live shown = Plan {
  middle: @middle,
  standing: visit.spot,
  eye: visit.eye,
  blossoming: quest.current.trees,
  ruled_out: @ruled_out,
}

fn keep_painted(canvas: HTMLCanvasElement) {
  @size = surface.size_of(canvas)
  ResizeObserver(_ => @size = surface.size_of(canvas)).observe(canvas)
  loop {
    painted = (@shown, @size)
    @shown.paint(surface.prepare(canvas, @size), @size.width)
    await until (@shown, @size) != painted
  }
}

fn choose(event: PointerEvent) {
  visit.walk_to(@shown.spot_at(event.x / event.width, event.y / event.height) else return)
}

pub view OrchardMap() {
  <figure>
    <canvas
      id="map"
      role="img"
      aria-label="A map of the orchard. The keys W, A, S and D step north, west, south and east."
      on.mount={await keep_painted(element)}
      on.click={choose(event)}
    ></canvas>
    <figcaption>
      <span class="key you">"You"</span>
      <span class="key seen">"Visible"</span>
      <span class="key unseen">"Hidden"</span>
      <span>"↑ North"</span>
    </figcaption>
  </figure>
}
