import test_tabs { BrowserTab, css, wait }
import ./helpers { charted, drag_round, open_orchard, orchard, rest, text_of, visit_link, x_of }
import ./rules/samples { three_trees }

with test_tabs

// README.md takes a newcomer through these steps.
test "a new visitor finds her first avenue, and walks down it to solve the first challenge" {
  tab = open_orchard()
  expect text_of(tab, "#position, #bearing, h2") == "7° | At the gate | No avenues yet"
  tab.click("Find 1/0")
  rest()
  expect text_of(tab, "#bearing, #avenue, .caption strong, h2")
    == "90° | 1/0 | Straight across the rows | 1 avenue found"

  tab.click("Walk down it")
  wait(2s)
  expect tab.is_visible("Challenge 1 solved: every pink tree is visible from here.")
  rest()
  expect text_of(tab, "#position, #avenue") == "1 east, 0 north | 4/7" and charted(tab) == "1/0 4/7"
  expect tab.is_visible("2 avenues found")
  tab.click("Map and challenge")
  expect text_of(tab, "h2, #solved, #in-sight") == "Challenge 1 | 1 solved | 3 of 3 visible"
  expect tab.is_visible("Next challenge") and tab.is_visible("One more tree")
}

test "dragging north into the middle puts the nearest trunk there, with grass on each side" {
  tab = open_orchard()
  expect text_of(tab, "#bearing") == "7°"
  drag_round(tab, -0.11)
  expect text_of(tab, "#bearing") == "0°"

  trunk = tab.color_at(orchard, x_of(tab, 0.0), 550.0)
  grass = tab.color_at(orchard, x_of(tab, 0.05), 550.0)
  expect trunk.r > trunk.g and grass.g > grass.r
}

test "the arrow keys turn, round past north" {
  tab = open_orchard()
  for _ in 0..6 { tab.press("left") }
  rest()
  expect text_of(tab, "#bearing") == "355°"
  for _ in 0..7 { tab.press("right") }
  rest()
  expect text_of(tab, "#bearing") == "9°"
}

test "zooming stops at its limits" {
  tab = open_orchard()
  expect tab.is_disabled("Zoom out")
  for _ in 0..15 { tab.press("+") }
  expect text_of(tab, "#zoom") == "×16,384" and tab.is_disabled("Zoom in")
  tab.click("Zoom out")
  expect text_of(tab, "#zoom") == "×8,192"
  tab.click("Zoom all the way out")
  expect text_of(tab, "#zoom") == "×1.0"
  tab.scroll_by(orchard, 0.0, -200.0)
  expect tab.is_enabled("Zoom out")
}

test "a pinch zooms, and an interrupted touch leaves the view free to turn" {
  tab = open_orchard()
  tab.finger_down(orchard, 300.0, 200.0)
  tab.finger_down(orchard, 400.0, 200.0, finger: 2)
  tab.finger_move(orchard, 600.0, 200.0, finger: 2)
  tab.cancel_touch()
  expect text_of(tab, "#zoom") == "×3.0"

  before = text_of(tab, "#bearing")
  drag_round(tab, 0.3)
  expect text_of(tab, "#zoom") == "×3.0" and text_of(tab, "#bearing") != before
}

test "she turns slowly until she's stopped" {
  tab = open_orchard()
  tab.click("Turn slowly")
  wait(5s)
  tab.click("Turn slowly")
  rest()
  expect text_of(tab, "#bearing") == "27°"
}

test "the letters step by the compass, and the arrows step the way she faces" {
  tab = open_orchard()
  expect text_of(tab, "#position") == "At the gate"
  for key in ["s", "s", "s", "w", "a", "a", "d"] { tab.press(key) }
  expect text_of(tab, "#position") == "1 west, 2 south"

  drag_round(tab, 0.45)
  drag_round(tab, 0.45)
  tab.press("=")
  for key in ["up", "up", "up", "up", "down"] { tab.press(key) }
  expect text_of(tab, "#position") == "2 east, 2 south" and text_of(tab, "#zoom") == "×1.0"
}

test "petals fall once when she finds a spot, even with the map closed" {
  tab = open_orchard()
  tab.press("a")
  wait(2s)
  expect tab.count(css(".petals")) == 1
  expect tab.is_visible("Challenge 1 solved: every pink tree is visible from here.")
  tab.press("d")
  rest()
  tab.press("a")
  wait(2s)
  expect tab.count(css(".petals")) == 0
}

test "with reduced motion, she arrives at once" {
  tab = open_orchard()
  tab.set_reduced_motion(true)
  tab.click("Find 1/0")
  wait(600ms)
  expect text_of(tab, "#bearing") == "90°"
}

test "the page fits a phone" {
  tab = open_orchard()
  tab.resize(360, 740, pixel_ratio: 3.0)
  tab.click("Find 8/5")
  rest()
  tab.click("Walk down it")
  for panel in ["Map and challenge", "Your avenues"] {
    tab.click(panel)
    expect not tab.overflows_horizontally(css("html, aside, .caption, .toolbar"))
  }
}

test "at 390 by 800, the caption doesn't cover the nearest tree's sign, wherever it is in the view" {
  set_time_limit(120s)
  tab = open_orchard()
  tab.resize(390, 800)
  tab.click("Next avenue to the left")
  for key in ["+", "0"] + List.filled(4, "right") {
    for _ in 0..4 { tab.press(key) }
    rest()
    sign = tab.bounding_box("Face 0/1 north")
    expect sign.y + sign.height <= tab.bounding_box(css(".caption")).y
  }
}

// This is a window of 1280 by 1024, with the browser zoomed to 400%.
test "the orchard is still there in a narrow window that's wider than it's tall" {
  tab = open_orchard()
  tab.resize(320, 256)
  expect tab.bounding_box(css("aside")).y > 0.0 and tab.bounding_box(orchard).width >= 300.0
}

test "in any window from 320 pixels wide, the orchard has room, and its controls stay on it" {
  set_time_limit(3m)
  tab = open_orchard()
  tab.click("Find 8/5")
  rest()
  tab.click("Walk down it")
  rest()

  var cramped = List<(Int, Int)>()
  for width in [320, 480, 568, 639, 640, 833, 1280] {
    for height in [200, 320, 568, 900] {
      tab.resize(width, height)
      if not has_room(tab) { cramped.push((width, height)) }
    }
  }

  expect cramped == []
}

fn has_room(tab: BrowserTab) -> Bool {
  if tab.overflows_horizontally(css("html, aside, .caption, .toolbar")) { return false }
  [stage, toolbar, caption, panel] =
    tab.bounding_boxes(css(".stage, .toolbar, .caption, aside")) else return false
  horizon = stage.y + 0.53 * stage.height
  stage.width >= 300.0
    and not stage.overlaps(panel)
    and toolbar.y + toolbar.height < horizon < caption.y
}

test "random use never breaks the page" {
  set_time_limit(3m)
  open_orchard().run_random_steps(60)
}

test "random use never breaks the page while she plays or plants her own" {
  set_time_limit(3m)
  tab = visit_link(three_trees)
  if each(false, true) { tab.click("Plant your own") }
  tab.run_random_steps(40)
}

test "a held key walks at her own pace" {
  tab = open_orchard()
  tab.key_down("up")
  for _ in 0..5 { tab.key_repeat("up") }
  expect text_of(tab, "#position") == "0 east, 1 north"
  rest()
  tab.key_repeat("up")
  expect text_of(tab, "#position") == "0 east, 2 north"
}

test "a held key keeps zooming, but doesn't flick a switch" {
  tab = open_orchard()
  for key in ["=", "t"] {
    tab.key_down(key)
    tab.key_repeat(key)
    tab.key_up(key)
  }

  expect text_of(tab, "#zoom") == "×4.0" and tab.attribute("Turn slowly", "aria-pressed") == "true"
}

test "walking stops a billion rows out" {
  tab = open_orchard()
  tab.store(:local, "spot", `{"east":999999999,"north":-1000000000}`)
  tab.reload()
  for key in ["d", "d", "s"] { tab.press(key) }
  rest()
  expect text_of(tab, "#position") == "1000000000 east, 1000000000 south"
}
