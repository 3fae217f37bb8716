// Paints one almond tree, which a seed decides. Its foot is at the origin, and a unit is one row.
import browser
import math { tau }
import random

pub const width = 0.6
pub const height = 0.9
pub const trunk_width = 0.026
pub const carpet_width = 0.9

const fork_height = 0.36
const bark = "#4b3435"
const sunlit_bark = "#8a6551"

pub type Bloom = white | pink

// From the deepest shade to full sun.
table petal_colors(bloom: Bloom) -> [Str] {
  :white => ["#c9bccb", "#e3d5da", "#f6ebe6", "#fffaf0", "#ffffff"]
  :pink  => ["#b3275f", "#d63f7c", "#ee5f98", "#fb8ab4", "#ffbcd4"]
}

data Point { x: F64, y: F64 }

pub fn paint(pen: CanvasRenderingContext2D, bloom: Bloom, seed: Int) {
  var rng = random.new(seed), twigs = List<Point>()
  pen.line_cap = :round
  pen.stroke_style = bark
  for lean in [-0.85, -0.42, 0.0, 0.42, 0.85] {
    fork = Point { x: 0.006 * lean, y: 0.05 * lean.abs() * rng.float() - fork_height }
    paint_branch(pen, fork, lean + jitter(edit rng, 0.1), 0, edit twigs, edit rng)
  }

  paint_trunk(pen, edit rng)
  rng.shuffle(edit twigs)
  for twig in twigs { paint_cluster(pen, twig, bloom, edit rng) }
}

// The shade and the fallen petals under a tree, as they look from above.
pub fn paint_carpet(pen: CanvasRenderingContext2D, bloom: Bloom, seed: Int) {
  var rng = random.new(seed)
  radius = carpet_width / 2.0
  shade = pen.create_radial_gradient(0, 0, 0, 0, 0, 0.75 * radius)
  shade.add_color_stop(0, "rgb(20 60 58 / 0.6)")
  shade.add_color_stop(1, "rgb(20 60 58 / 0)")
  pen.fill_style = shade
  pen.fill_rect(-radius, -radius, carpet_width, carpet_width)

  for petal in 0..700 {
    (distance, angle) = (0.97 * radius * rng.float() * rng.float().sqrt(), rng.float() * tau)
    pen.fill_style = petal_colors(bloom)[1 + petal % 3]
    pen.global_alpha = 0.35 + 0.55 * rng.float()
    pen.begin_path()
    pen.ellipse(distance * angle.cos(), distance * angle.sin(), 0.003, 0.006, 0, 0, tau)
    pen.fill()
  }
}

fn jitter(edit rng: random.Rng, most: F64) -> F64 { (rng.float() * 2.0 - 1.0) * most }

fn paint_trunk(pen: CanvasRenderingContext2D, edit rng: random.Rng) {
  half = trunk_width / 2.0
  light = pen.create_linear_gradient(-half, 0, half, 0)
  light.add_color_stop(0, sunlit_bark)
  light.add_color_stop(0.55, bark)
  pen.fill_style = light
  pen.begin_path()
  pen.move_to(-1.8 * half, 0)
  pen.bezier_curve_to(-0.7 * half, -0.02, -1.2 * half, -0.2, -0.85 * half, -fork_height)
  pen.quadratic_curve_to(0, -fork_height - half, 0.85 * half, -fork_height)
  pen.bezier_curve_to(0.7 * half, -0.2, 0.9 * half, -0.02, 1.8 * half, 0)
  pen.fill()

  pen.fill_style = "rgb(40 24 28 / 0.35)"
  for _ in 0..50 {
    pen.fill_rect(jitter(edit rng, 0.7 * half), -0.02 - rng.float() * 0.33, 0.0012, 0.018)
  }
}

// Each branch forks in two, and leaves the points where blossom will grow in `twigs`.
fn paint_branch(
  pen: CanvasRenderingContext2D,
  from: Point,
  lean: F64,
  order: Int,
  edit twigs: List<Point>,
  edit rng: random.Rng,
) {
  length = (0.15 + jitter(edit rng, 0.03)) * 0.76.powi(order) * (1.0 - 0.4 * lean.abs())
  to = Point { x: from.x + length * lean.sin(), y: from.y - length * lean.cos() }
  elbow = Point { x: (from.x + to.x) / 2.0 + jitter(edit rng, 0.016), y: (from.y + to.y) / 2.0 }
  pen.line_width = 0.0125 * 0.64.powi(order)
  pen.begin_path()
  pen.move_to(from.x, from.y)
  pen.quadratic_curve_to(elbow.x, elbow.y, to.x, to.y)
  pen.stroke()

  twigs.push(to)
  if order > 0 { twigs.push(elbow) }
  if order == 4 { return }
  for turn in [-0.36, 0.36] {
    paint_branch(
      pen,
      to,
      0.92 * lean + turn + jitter(edit rng, 0.2),
      order + 1,
      edit twigs,
      edit rng,
    )
  }
}

fn paint_cluster(pen: CanvasRenderingContext2D, twig: Point, bloom: Bloom, edit rng: random.Rng) {
  colors = petal_colors(bloom)

  // The sun is high on the left.
  sunlight = (-twig.y - fork_height) * 7.0 - twig.x * 3.0 + 0.9
  for _ in 0..6 {
    at = Point { x: twig.x + jitter(edit rng, 0.024), y: twig.y + jitter(edit rng, 0.024) }
    shade = (sunlight + jitter(edit rng, 1.2)).to_int_clamped(0, colors.size - 1)
    if rng.chance(0.06) {
      paint_leaf(pen, at, rng.float() * tau)
    } else {
      paint_flower(pen, at, 0.0072 + jitter(edit rng, 0.0022), rng.float() * tau, colors[shade])
    }
  }
}

fn paint_leaf(pen: CanvasRenderingContext2D, at: Point, angle: F64) {
  pen.fill_style = "#94b56b"
  pen.begin_path()
  pen.ellipse(at.x, at.y, 0.011, 0.0035, angle, 0, tau)
  pen.fill()
}

fn paint_flower(pen: CanvasRenderingContext2D, at: Point, radius: F64, angle: F64, color: Str) {
  pen.fill_style = color
  pen.begin_path()
  for petal in 0..5 {
    turn = angle + F64(petal) * tau / 5.0
    (x, y) = (at.x + 0.6 * radius * turn.cos(), at.y + 0.6 * radius * turn.sin())
    pen.arc(x, y, 0.4 * radius, turn - 1.7, turn + 1.7)
  }

  pen.fill()
  pen.fill_style = "rgb(205 70 115 / 0.5)"
  pen.fill_rect(at.x - 0.0012, at.y - 0.0012, 0.0024, 0.0024)
}
