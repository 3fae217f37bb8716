// The view through the visitor's eyes.
import browser
import ../motion/camera { Camera }
import ../paint/land
import ../paint/sprites { Sprites }
import ../paint/surface
import ../paint/trees

var resizes = 0

fn keep_painted(canvas: HTMLCanvasElement) {
  stamps = Sprites()
  ResizeObserver(_ => @resizes += 1).observe(canvas)
  loop {
    painted = @resizes
    (pen, frame) = surface.prepare(canvas)
    land.paint(pen, frame)
    trees.paint(pen, frame, trees.in_view(Camera { heading: 0.3 }, frame.spread(), []), stamps)
    await until @resizes != painted
  }
}

pub view Scene() {
  <canvas
    id="orchard"
    role="img"
    aria-label="The orchard"
    on.mount={await keep_painted(element)}
  ></canvas>
}
