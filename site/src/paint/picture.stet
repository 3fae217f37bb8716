// The whole scene, from the back to the front.
import browser
import ../motion/camera { Camera, open_depth }
import ../rules/sight { Spot }
import ./frame { Frame }
import ./land
import ./light
import ./sprites { Sprites }
import ./trees

// Everything that the scene depends on. It's painted again only when this changes.
pub data Picture { frame: Frame, camera: Camera, pink_trees: List<Spot> }

pub fn Picture.paint(self, pen: CanvasRenderingContext2D, sprites: Sprites) {
  openings = @camera.openings(@frame.spread())
  standing = trees.in_view(@camera, @frame.spread(), @pink_trees)
  distant = standing.partition_point(tree => tree.place.depth > open_depth)

  land.paint(pen, @frame)
  light.paint_lanes(pen, @frame, @camera, openings)
  trees.paint_carpets(pen, @frame, standing, sprites)
  trees.paint(pen, @frame, standing[..distant], sprites)
  light.paint_glare(pen, @frame, @camera, openings)
  trees.paint(pen, @frame, standing[distant..], sprites)
  trees.paint(pen, @frame, trees.showing_through(standing), sprites)
}
