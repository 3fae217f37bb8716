// Paints the sky and the grass.
import browser
import ./frame { Frame }

const sky = [(0.0, "#3f9cb0"), (0.5, "#86c8c9"), (0.82, "#e6ecd2"), (1.0, "#fff3c4")]

const grass = [
  (0.0, "#f7ecb4"), (0.03, "#b9c48c"), (0.14, "#86a565"), (0.5, "#5c8a4e"), (1.0, "#396a45"),
]

pub fn paint(pen: CanvasRenderingContext2D, frame: Frame) {
  paint_band(pen, frame, 0.0, frame.horizon(), sky)
  paint_band(pen, frame, frame.horizon(), frame.height, grass)
}

fn paint_band(
  pen: CanvasRenderingContext2D,
  frame: Frame,
  top: F64,
  bottom: F64,
  stops: [(F64, Str)],
) {
  fade = pen.create_linear_gradient(0, top, 0, bottom)
  for (at, color) in stops { fade.add_color_stop(at, color) }
  pen.fill_style = fade
  pen.fill_rect(0, top, frame.width, bottom - top + 1.0)
}
