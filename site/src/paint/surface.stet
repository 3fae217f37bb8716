// Keeps a canvas as sharp as the screen that it's on.
import browser
import ./frame { Frame }

pub fn size_of(canvas: HTMLCanvasElement) -> Frame {
  Frame { width: F64(canvas.client_width), height: F64(canvas.client_height) }
}

// A pen that counts in CSS pixels.
pub fn prepare(canvas: HTMLCanvasElement, frame: Frame) -> CanvasRenderingContext2D {
  pen = canvas.get_context("2d") else panic("the canvas is only used in 2D")
  density = min(window.device_pixel_ratio, 2.0)
  width = (frame.width * density).to_int_clamped()
  height = (frame.height * density).to_int_clamped()
  if canvas.width != width or canvas.height != height {
    canvas.width = width
    canvas.height = height
  }

  pen.reset_transform()
  pen.scale(density, density)
  pen
}
