import test_tabs { BrowserTab, wait }
import ../helpers { drag_round, open_orchard, orchard, press_at, rest, text_of, x_of }

with test_tabs

// Bark is brown, or mauve in the haze, and grass is green.
fn is_bark(tab: BrowserTab, x: F64, y: F64) -> Bool {
  color = tab.color_at(orchard, x, y)
  color.r > color.g
}

test "each visible tree's trunk reaches the canvas, as far back as one is a pixel wide" {
  set_time_limit(120s)
  doublings = each(0, 8)
  tab = open_orchard()
  tab.resize(1280, 800, pixel_ratio: 2.0)
  tab.click("Find 2/3")
  for _ in 0..doublings { tab.press("+") }
  rest()

  (heading, zoom) = (2.0.atan2(3.0), 2.0.powi(doublings))
  (middle, horizon, focal) = (435.0, 424.0, 760.0)
  var trunks = 0, unpainted = List<(Int, Int)>()
  for east in 0..200 {
    for north in 0..200 {
      angle = F64(east).atan2(F64(north)) - heading
      depth = F64(east).hypot(F64(north)) * angle.cos() / zoom.sqrt()
      x = middle + focal * angle.tan() * zoom
      if east.gcd(north) != 1 or not (1.0 < depth < 12.0 and 2.0 < x < 868.0) { continue }
      if is_bark(tab, x, horizon + 0.26 * focal / depth) {
        trunks += 1
      } else {
        unpainted.push((east, north))
      }
    }
  }

  expect unpainted == [] and trunks > 30
  expect not is_bark(tab, 40.0, 690.0)
}

test "a visible pink tree shows through the crown in front of it" {
  tab = open_orchard()
  tab.store(:local, "challenge", `{"number":8}`)

  // This line crosses the crown of F, at (2, 9), which is behind those at (1, 4) and (1, 5).
  colors = List.filled_by(20, i => tab.color_at(orchard, 500.0 + F64(i), 392.0))
  expect colors.count(color => color.r > color.g + 40) >= 15
}

test "the wheel zooms about the tree under the pointer" {
  tab = open_orchard()

  // This leaves her between avenues, so she isn't drawn onto one afterward.
  before = tab.bounding_box("Face 0/1 north").x
  tab.scroll_by("Face 0/1 north", 0.0, -200.0)
  rest()
  expect tab.is_enabled("Zoom out")
  expect tab.bounding_box("Face 0/1 north").x.is_near(before, 1.0)
}

test "a flick carries on the way that she was turning" {
  tab = open_orchard()
  tab.point_at(orchard, x_of(tab, 0.1), 200.0)
  tab.pointer_down()
  for side in [0.075, 0.05, 0.025, 0.0] {
    wait(10ms)
    tab.point_at(orchard, x_of(tab, side), 200.0)
  }

  tab.pointer_up()
  rest()

  // The drag alone would end at 13°.
  expect text_of(tab, "#bearing") == "23°"
}

test "a right click, as for saving the picture, leaves her looking behind a tree" {
  tab = open_orchard()
  tab.click("Find 1/2")
  rest()
  tab.click("Look behind it")
  tab.right_click(orchard)
  expect tab.attribute("Look behind it", "aria-pressed") == "true"
}

test "a press that's neither a tap nor a drag changes nothing, whatever she's doing" {
  set_time_limit(120s)
  tab = open_orchard()
  tab.click("Find 1/2")
  rest()
  doing = each("Look behind it", "Turn slowly", "Pi")
  tab.click(doing)

  tab.point_at(orchard, 100.0, 300.0)
  tab.right_click(orchard)
  expect tab.attribute(doing, "aria-pressed") == "true"

  tab.finger_down(orchard, 100.0, 300.0)
  tab.cancel_touch()
  expect tab.attribute(doing, "aria-pressed") == "true"

  for finger in 1..=2 {
    tab.finger_down(orchard, 100.0 * F64(finger), 300.0, finger: finger)
  }

  for finger in 1..=2 { tab.finger_up(finger: finger) }
  expect tab.attribute(doing, "aria-pressed") == "true"
}

test "dragging north into the middle puts the nearest trunk there, with grass on each side" {
  tab = open_orchard()
  expect text_of(tab, "#bearing") == "7°"
  drag_round(tab, -0.11)
  expect text_of(tab, "#bearing") == "0°"

  trunk = tab.color_at(orchard, x_of(tab, 0.0), 550.0)
  grass = tab.color_at(orchard, x_of(tab, 0.05), 550.0)
  expect trunk.r > trunk.g and grass.g > grass.r
}

test "a pinch zooms, and an interrupted touch leaves the view free to turn" {
  tab = open_orchard()
  tab.finger_down(orchard, 300.0, 200.0)
  tab.finger_down(orchard, 400.0, 200.0, finger: 2)
  tab.finger_move(orchard, 600.0, 200.0, finger: 2)
  tab.cancel_touch()
  expect text_of(tab, "#zoom") == "×3.0"

  before = text_of(tab, "#bearing")
  drag_round(tab, 0.3)
  expect text_of(tab, "#zoom") == "×3.0" and text_of(tab, "#bearing") != before
}

test "each click turns her, so a double click can turn her twice" {
  (once, twice) = (open_orchard(), open_orchard())
  for (tab, clicks) in [(once, 1), (twice, 2)] {
    for _ in 0..clicks {
      press_at(tab, :mouse, orchard, x_of(tab, 0.37), 300.0)
      wait(300ms)
    }

    rest()
  }

  expect text_of(once, "#avenue") == "1/2" and text_of(twice, "#avenue") == "1/1"
}

test "a tap on a tree turns her to its avenue" {
  tab = open_orchard()
  tab.point_at(orchard, x_of(tab, 0.37), 300.0)
  tab.pointer_down()
  tab.pointer_up()
  rest()
  expect text_of(tab, "#avenue") == "1/2"
}
