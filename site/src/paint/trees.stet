// Paints the trees. From a planting spot, those that the rule calls hidden are left out.
import browser
import ../motion/camera { Camera, Place, Sighting, haze_depth }
import ../rules/sight { Spot }
import ./almond { Bloom }
import ./frame { Frame, eye_height }
import ./sprites { Sprite, Sprites }

// However far she zooms in, a tree grows no larger than it is at this depth.
const closest_depth = 0.95

// Zoomed in, one line can hold thousands of hidden trees, and those after this many add nothing.
const longest_line = 60.0

// Beyond this depth, what lies under a tree is too thin to see.
const carpet_depth = 13.0

pub data Standing { place: Place, bloom: Bloom, shape: Int, opacity: F64 }

// The trees to paint, from the farthest to the nearest.
pub fn in_view(camera: Camera, spread: F64, pink_trees: [Spot]) -> List<Standing> {
  // Hidden trees come out as soon as her eye leaves the spot.
  drift = camera.drift_east.hypot(camera.drift_north) * camera.zoom.sqrt()
  revealed = min(drift / 0.12, 1.0)

  var trees = List<Standing>()
  for seen in camera.trees_within(spread + 0.24, haze_depth) {
    if seen.place.side.abs() > spread + almond.width / 2.0 / seen.place.depth { continue }
    spot = camera.spot.moved(seen.east, seen.north) else continue
    shown = if sight.is_visible(camera.spot, spot) { 1.0 } else { revealed }
    opacity = shown * presence(seen.place.depth, camera.zoom)
    if opacity == 0.0 or place_in_line(camera, seen) > longest_line { continue }
    trees.push(Standing {
      place: held_back(seen.place, camera.zoom),
      bloom: if pink_trees.has(spot) { :pink } else { :white },
      shape: (spot.east * 7919 + spot.north * 4603).floor_mod(1009),
      opacity,
    })
  }

  trees.sorted_by(tree => -tree.place.depth)
}

// How far down its line from the camera's spot a tree is, leaving out those that she's walked past.
fn place_in_line(camera: Camera, tree: Sighting) -> F64 {
  rows_ahead = tree.place.depth * camera.zoom.sqrt()
  rows_from_spot = F64(tree.east).hypot(F64(tree.north))
  F64(tree.east.gcd(tree.north)) * rows_ahead / max(rows_ahead, rows_from_spot)
}

// Only trunks hide a tree. So the pink ones are painted again, faintly, over the crowns before
// them.
pub fn showing_through(trees: [Standing]) -> List<Standing> {
  trees
    .filter(tree => tree.bloom == :pink)
    .map(tree => Standing { ..tree, opacity: 0.7 * tree.opacity })
}

// A tree fades into the haze, and also just before she would walk into it.
fn presence(depth: F64, zoom: F64) -> F64 {
  rows_ahead = depth * zoom.sqrt()
  min((haze_depth - depth) / 12.0, (rows_ahead - 0.3) / 0.3).clamp(0.0, 1.0)
}

// Keeps a tree that she has zoomed in on from filling the view.
pub fn held_back(place: Place, zoom: F64) -> Place {
  Place { ..place, depth: max(place.depth, min(place.depth * zoom.sqrt(), closest_depth)) }
}

pub fn paint(pen: CanvasRenderingContext2D, frame: Frame, trees: [Standing], sprites: Sprites) {
  for tree in trees {
    paint_tree(pen, frame, tree, sprites.get(tree.bloom, tree.shape))
  }

  pen.global_alpha = 1
}

pub fn paint_carpets(
  pen: CanvasRenderingContext2D,
  frame: Frame,
  trees: [Standing],
  sprites: Sprites,
) {
  for tree in trees {
    paint_carpet(pen, frame, tree, sprites.get(tree.bloom, tree.shape))
  }

  pen.global_alpha = 1
}

fn paint_tree(pen: CanvasRenderingContext2D, frame: Frame, tree: Standing, sprite: Sprite) {
  depth = tree.place.depth
  width = almond.width * frame.focal() / depth
  height = almond.height * frame.focal() / depth * (0.95 + F64(tree.shape % 11) / 100.0)
  (left, top) = (frame.x(tree.place.side) - width / 2.0, frame.y(depth) - height)
  pen.global_alpha = tree.opacity
  pen.draw_image(sprite.at_depth(depth), left, top, width, height)
}

fn paint_carpet(pen: CanvasRenderingContext2D, frame: Frame, tree: Standing, sprite: Sprite) {
  depth = tree.place.depth
  if depth >= carpet_depth { return }
  width = almond.carpet_width * frame.focal() / depth
  height = width * eye_height / depth
  (left, top) = (frame.x(tree.place.side) - width / 2.0, frame.y(depth) - height / 2.0)
  pen.global_alpha = tree.opacity * (1.0 - depth / carpet_depth)
  pen.draw_image(sprite.carpet, left, top, width, height)
}
