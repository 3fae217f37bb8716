// The map, which is the orchard from above, with north at the top.
import browser
import math { pi, tau }
import ../motion/camera { Camera }
import ../rules/challenge { letters }
import ../rules/map { map_reach, square }
import ../rules/sight { Spot }

const rows_shown = F64(2 * map_reach + 1)
const grass = "#4c7c52"
const shade = "#2c5540"
const white = "#fffaf0"
const pink = "#c2356f"
const pale_pink = "#ffbcd4"
const bark = "#4b3435"
const dusk = "rgb(22 45 38 / 0.62)"
const gold = "#ffd75e"

pub type Purpose = walking(ruled_out: List<Spot>) | planting(cursor: Spot, marked: List<Spot>)

pub data MapPicture {
  middle: Spot,
  standing: Spot,
  eye: Camera,
  pink_trees: List<Spot>,
  purpose: Purpose,
}

// The spot at a point that's given as shares of the map's width and height.
pub fn MapPicture.spot_at(self, x: F64, y: F64) -> Spot? { @middle.moved(row_at(x), -row_at(y)) }

fn row_at(share: F64) -> Int {
  ((share - 0.5) * rows_shown).round().to_int_clamped(-map_reach, map_reach)
}

// The pen counts in rows from the middle of the map.
fn MapPicture.point(self, spot: Spot) -> (F64, F64) {
  (F64(spot.east - @middle.east), F64(@middle.north - spot.north))
}

pub fn MapPicture.paint(self, pen: CanvasRenderingContext2D, width: F64) {
  pen.fill_style = grass
  pen.fill_rect(0, 0, width + 1.0, width + 1.0)
  pen.translate(width / 2.0, width / 2.0)
  pen.scale(width / rows_shown, width / rows_shown)

  @paint_beam(pen)
  for tree in square(@middle, map_reach) {
    is_lit = @is_lit(tree)
    dot(pen, @point(tree), if is_lit { 0.17 } else { 0.14 }, if is_lit { white } else { shade })
  }

  match @purpose {
    :walking(ruled_out) => {
      for spot in ruled_out { fill_square(pen, @point(spot), dusk) }
      for tree in @pink_trees { @paint_sight_line(pen, tree) }
    }
    :planting(cursor, marked) => {
      for tree in marked { fill_square(pen, @point(tree), gold) }
      outline(pen, @point(cursor))
    }
  }

  for i, tree in @pink_trees { @paint_pink_tree(pen, tree, letters[i]) }
  dot(pen, @eye_point(), 0.38, bark)
  dot(pen, @eye_point(), 0.29, gold)
}

// While she plants, every tree is plain pink or white.
fn MapPicture.is_lit(self, tree: Spot) -> Bool {
  @purpose is :planting(..) or sight.is_visible(@standing, tree)
}

// The line is broken beyond a tree that's in the way.
fn MapPicture.paint_sight_line(self, pen: CanvasRenderingContext2D, tree: Spot) {
  front =
    sight.blocker(@standing, tree) else return line(pen, @point(@standing), @point(tree), gold, [])
  line(pen, @point(@standing), @point(front), pale_pink, [])
  line(pen, @point(front), @point(tree), pale_pink, [0.07, 0.14])
  dot(pen, @point(front), 0.28, pink)
  dot(pen, @point(front), 0.17, white)
}

fn MapPicture.paint_pink_tree(self, pen: CanvasRenderingContext2D, tree: Spot, letter: Str) {
  (x, y) = @point(tree)
  dot(pen, (x, y), 0.45, if @is_lit(tree) { white } else { pale_pink })
  dot(pen, (x, y), 0.39, if @is_lit(tree) { pink } else { shade })

  // Browsers won't set type that's less than a unit high.
  pen.save()
  pen.translate(x, y)
  pen.scale(0.03, 0.03)
  pen.font = "bold 16px system-ui, sans-serif"
  pen.text_align = :center
  pen.fill_style = white
  pen.fill_text(letter, 0, 5.5)
  pen.restore()
}

fn MapPicture.eye_point(self) -> (F64, F64) {
  (x, y) = @point(@eye.spot)
  (x + @eye.drift_east, y - @eye.drift_north)
}

fn MapPicture.paint_beam(self, pen: CanvasRenderingContext2D) {
  (x, y) = @eye_point()
  beam = pen.create_radial_gradient(x, y, 0, x, y, 7)
  beam.add_color_stop(0, "rgb(255 226 130 / 0.5)")
  beam.add_color_stop(1, "rgb(255 226 130 / 0)")
  half_angle = max((0.55 / @eye.zoom).atan(), 0.015)
  pen.fill_style = beam
  pen.begin_path()
  pen.move_to(x, y)
  pen.arc(x, y, 7, @eye.heading - pi / 2.0 - half_angle, @eye.heading - pi / 2.0 + half_angle)
  pen.fill()
}

fn dot(pen: CanvasRenderingContext2D, at: (F64, F64), radius: F64, color: Str) {
  pen.fill_style = color
  pen.begin_path()
  pen.arc(at.0, at.1, radius, 0, tau)
  pen.fill()
}

fn line(
  pen: CanvasRenderingContext2D,
  from: (F64, F64),
  to: (F64, F64),
  color: Str,
  dashes: [F64],
) {
  pen.stroke_style = color
  pen.line_width = 0.06
  pen.set_line_dash(dashes)
  pen.begin_path()
  pen.move_to(from.0, from.1)
  pen.line_to(to.0, to.1)
  pen.stroke()
}

fn fill_square(pen: CanvasRenderingContext2D, at: (F64, F64), color: Str) {
  (x, y) = at
  pen.fill_style = color
  pen.fill_rect(x - 0.5, y - 0.5, 1, 1)
}

fn outline(pen: CanvasRenderingContext2D, at: (F64, F64)) {
  (x, y) = at
  pen.stroke_style = white
  pen.line_width = 0.08
  pen.stroke_rect(x - 0.5, y - 0.5, 1, 1)
}
