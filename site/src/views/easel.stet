// Keeps a canvas painted as its picture changes, as it's resized, and when the browser wipes it.
import browser
import ../paint/frame { Frame }
import ../paint/surface

pub helper easel() {
  pub var size = Frame { width: 0.0, height: 0.0 }

  // How often the browser has wiped a watched canvas, as it does when it resets its graphics.
  pub var wipes = 0

  pub fn watch_for_wipes(canvas: HTMLCanvasElement) { canvas.on_contextrestored(_ => @wipes += 1) }

  // This runs until the task that awaits it is stopped.
  pub fn keep_painted<P: Equal + Copy + Owned>(
    canvas: HTMLCanvasElement,
    picture: fn() -> P,
    paint: fn(P, CanvasRenderingContext2D),
  ) {
    watch_for_wipes(canvas)
    @size = surface.size_of(canvas)
    ResizeObserver(_ => @size = surface.size_of(canvas)).observe(canvas)
    loop {
      (painted, size_then, wipes_then) = (picture(), @size, @wipes)
      paint(painted, surface.prepare(canvas, @size))
      await until picture() != painted or @size != size_then or @wipes != wipes_then
    }
  }
}
