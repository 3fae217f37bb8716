import test_tabs { BrowserTab }
import ../helpers { open_orchard, orchard, rest }

with test_tabs

// Bark is brown, or mauve in the haze, and grass is green.
fn is_bark(tab: BrowserTab, x: F64, y: F64) -> Bool {
  color = tab.color_at(orchard, x, y)
  color.r > color.g
}

test "each visible tree's trunk reaches the canvas, as far back as one is a pixel wide" {
  set_time_limit(120s)
  doublings = each(0, 8)
  tab = open_orchard()
  tab.resize(1280, 800, pixel_ratio: 2.0)
  tab.click("Find 2/3")
  for _ in 0..doublings { tab.press("+") }
  rest()

  (heading, zoom) = (2.0.atan2(3.0), 2.0.powi(doublings))
  (middle, horizon, focal) = (435.0, 424.0, 760.0)
  var trunks = 0, unpainted = List<(Int, Int)>()
  for east in 0..200 {
    for north in 0..200 {
      angle = F64(east).atan2(F64(north)) - heading
      depth = F64(east).hypot(F64(north)) * angle.cos() / zoom.sqrt()
      x = middle + focal * angle.tan() * zoom
      if east.gcd(north) != 1 or not (1.0 < depth < 12.0 and 2.0 < x < 868.0) { continue }
      if is_bark(tab, x, horizon + 0.26 * focal / depth) {
        trunks += 1
      } else {
        unpainted.push((east, north))
      }
    }
  }

  expect unpainted == [] and trunks > 30
  expect not is_bark(tab, 40.0, 690.0)
}
