// The sunlight that comes down an avenue as she turns to face it.
import browser
import ../motion/camera { Camera, Opening }
import ./frame { Frame, eye_height }

// How far from the middle of the view an avenue is half lit, for each row of its lane's width.
const flash_spread = 0.1

// The apparent width of the lane on each side of an avenue's trees.
fn lane_width(camera: Camera, opening: Opening) -> F64 { 1.0 / camera.depth_of(opening.avenue) }

fn brightness(camera: Camera, opening: Opening) -> F64 {
  0.5.pow((opening.side / (flash_spread * min(lane_width(camera, opening), 0.7))).powi(2))
}

// The grass is lit as far as the next line of trees on each side.
pub fn paint_lanes(
  pen: CanvasRenderingContext2D,
  frame: Frame,
  camera: Camera,
  openings: [Opening],
) {
  sunlight = pen.create_linear_gradient(0, frame.horizon(), 0, frame.height)
  sunlight.add_color_stop(0, "rgb(255 246 190)")
  sunlight.add_color_stop(0.25, "rgb(255 232 140 / 0.62)")
  sunlight.add_color_stop(1, "rgb(240 225 110 / 0.16)")
  pen.fill_style = sunlight
  for opening in openings {
    if brightness(camera, opening) >= 0.02 { paint_lanes_of(pen, frame, camera, opening) }
  }

  pen.global_alpha = 1
}

// On a spot, the lanes on both sides of her are lit. As she moves, the light passes to the next.
fn paint_lanes_of(pen: CanvasRenderingContext2D, frame: Frame, camera: Camera, opening: Opening) {
  way = opening.avenue
  lanes_aside = camera.drift_east * F64(way.north) - camera.drift_north * F64(way.east)

  // On a whole pixel, the two lanes meet without a seam.
  x = frame.x(opening.side).round()
  width = lane_width(camera, opening) * (frame.height - frame.horizon()) / eye_height
  for lane in -1..=1 {
    left = F64(lane) - lanes_aside.floor_mod(1.0)
    pen.global_alpha = brightness(camera, opening) * (1.5 - (left + 0.5).abs()).clamp(0.0, 1.0)
    pen.begin_path()
    pen.move_to(x, frame.horizon())
    pen.line_to(x + left * width, frame.height)
    pen.line_to(x + (left + 1.0) * width, frame.height)
    pen.fill()
  }
}

// The glare at the far end, which spills over the distant trunks.
pub fn paint_glare(
  pen: CanvasRenderingContext2D,
  frame: Frame,
  camera: Camera,
  openings: [Opening],
) {
  for opening in openings {
    lit = brightness(camera, opening)
    (x, y) = (frame.x(opening.side), frame.horizon())
    radius = frame.focal() * (0.02 + 0.13 * lit) * min(lane_width(camera, opening), 1.0).sqrt()
    glare = pen.create_radial_gradient(x, y, 0, x, y, radius)
    glare.add_color_stop(0, "rgb(255 250 215 / {0.5 + 0.5 * lit})")
    glare.add_color_stop(0.3, "rgb(255 226 140 / {0.2 + 0.4 * lit})")
    glare.add_color_stop(1, "rgb(255 226 140 / 0)")
    pen.fill_style = glare
    pen.fill_rect(x - radius, y - radius, 2.0 * radius, 2.0 * radius)
  }
}
