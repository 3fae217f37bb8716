// Trees that are painted once and then stamped. Each has a smaller, hazier copy for each band of
// depth, so a frame needs just one call to draw a tree.
import browser
import ./almond { Bloom }

const white_shapes = 4
const haze = "#7c7fa6"
const sharpest = 1100.0  // Pixels to a row.
const band_depths = [1.0, 1.8, 3.0, 4.5, 6.0, 8.0, 10.0, 12.0, 15.0, 18.0, 22.0, 27.0, 33.0]

pub type Sprite { bands: List<HTMLCanvasElement>, pub readonly carpet: HTMLCanvasElement }

pub type Sprites { white: List<Sprite>, pink: Sprite }

pub fn Sprites.new() -> Sprites {
  Sprites {
    white: List.filled_by(white_shapes, seed => Sprite(:white, seed)),
    pink: Sprite(:pink, white_shapes),
  }
}

// `shape` is any number that stays the same for a tree.
pub fn Sprites.get(self, bloom: Bloom, shape: Int) -> read Sprite {
  if bloom == :pink { @pink } else { @white[shape.floor_mod(white_shapes)] }
}

pub fn Sprites.canvases(self) -> List<HTMLCanvasElement> {
  (@white + [@pink]).flat_map(sprite => sprite.bands + [sprite.carpet])
}

pub fn Sprite.at_depth(self, depth: F64) -> HTMLCanvasElement {
  @bands[max(band_depths.partition_point(nearest => nearest <= depth) - 1, 0)]
}

fn Sprite.new(bloom: Bloom, seed: Int) -> Sprite {
  (nearest, pen) = blank(almond.width, almond.height, sharpest)
  pen.translate(F64(nearest.width) / 2.0, nearest.height)
  pen.scale(sharpest, sharpest)
  almond.paint(pen, bloom, seed)

  var bands: List<HTMLCanvasElement> = [nearest]
  for band in 1..band_depths.size {
    depth = band_depths[band]
    bands.push(recede(bands[band - 1], depth, depth - band_depths[band - 1]))
  }

  Sprite { bands, carpet: carpet(bloom, seed) }
}

fn carpet(bloom: Bloom, seed: Int) -> HTMLCanvasElement {
  (picture, pen) = blank(almond.carpet_width, almond.carpet_width, sharpest / 2.0)
  pen.translate(F64(picture.width) / 2.0, F64(picture.height) / 2.0)
  pen.scale(sharpest / 2.0, sharpest / 2.0)
  almond.paint_carpet(pen, bloom, seed)
  picture
}

// A copy of a picture as it looks at `depth`, through `more_air` rows of extra haze.
fn recede(nearer: HTMLCanvasElement, depth: F64, more_air: F64) -> HTMLCanvasElement {
  (picture, pen) = blank(almond.width, almond.height, 1.4 * sharpest / depth)
  pen.draw_image(nearer, 0, 0, picture.width, picture.height)
  pen.global_composite_operation = :source_atop
  pen.global_alpha = 1.0 - (-more_air / 26.0).exp()
  pen.fill_style = haze
  pen.fill_rect(0, 0, picture.width, picture.height)
  picture
}

fn blank(
  width: F64,
  height: F64,
  pixels_to_a_row: F64,
) -> (HTMLCanvasElement, CanvasRenderingContext2D) {
  canvas = document.create_element("canvas")
  canvas.width = (width * pixels_to_a_row).ceil()
  canvas.height = (height * pixels_to_a_row).ceil()
  (canvas, canvas.get_context("2d") else panic("a new canvas has a 2D context"))
}
