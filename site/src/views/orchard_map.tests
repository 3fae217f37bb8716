import random
import test_tabs { BrowserTab, css, wait }
import ../helpers {
  Pointer, close_first_challenge, map_color, open_map, pick_on_map, press_at, press_map, rest,
  text_of, visit_link, window_for,
}
import ../rules/samples { far_trees }

with test_tabs

// One row of the map, with o for a visible tree and . for a hidden one.
fn map_row(tab: BrowserTab, north: Int) -> Text {
  var row = ""
  for east in -6..=6 {
    row.add(if map_color(tab, east, north).r > 200 { "o" } else { "." })
  }

  row
}

test "the map shows which trees are hidden from wherever she walks" {
  tab = open_map()
  expect map_row(tab, 10) == "...o.o.o.o..."
  pick_on_map(tab, 2, 1)
  expect text_of(tab, "#position") == "2 east, 1 north"
  expect map_row(tab, 10) == "oo.oo.oo.oo.o"
}

test "the map is right on every side of her" {
  tab = open_map()

  // The three sight lines are clear from here, so they cross no tree.
  pick_on_map(tab, -2, 2)
  var wrong = List<(Int, Int)>()
  for east in -6..=6 {
    for north in -2..=10 {
      if [(-2, 2), (-3, 3), (4, 7), (5, 7)].has((east, north)) { continue }
      is_white = map_color(tab, east, north).r > 200
      if is_white != ((east + 2).gcd(north - 2) == 1) { wrong.push((east, north)) }
    }
  }

  expect wrong == []
}

test "the map follows her when she walks off its edge" {
  tab = open_map()
  for _ in 0..8 { tab.press("d") }
  rest()
  pick_on_map(tab, 0, 0)
  expect text_of(tab, "#position") == "2 east, 0 north"

  for _ in 0..5 { tab.press("s") }
  rest()
  pick_on_map(tab, 0, 0)
  expect text_of(tab, "#position") == "0 east, 3 south"
}

test "a challenge's tree is filled with pink only while it's visible" {
  tab = open_map()
  expect map_color(tab, -3, 3, nudge: 8.0).r < 80 and map_color(tab, 4, 7, nudge: 8.0).r > 180
  pick_on_map(tab, -2, 1)
  expect map_color(tab, -3, 3, nudge: 8.0).r > 180 and map_color(tab, 4, 7, nudge: 8.0).r < 80
}

test "the map rings the tree that's in the way, and lights the way she faces" {
  tab = open_map()

  // A is at (-3, 3), behind (-1, 1).
  ring = map_color(tab, -1, 1, nudge: 6.0)
  expect ring.r > ring.g + 50 and map_color(tab, -2, 2, nudge: 6.0).r < 100
  expect map_color(tab, 0, 2, nudge: 9.0).r > 110 and map_color(tab, 2, 0, nudge: 9.0).r < 90
}

test "on the map, the arrows step by the compass and don't turn her" {
  tab = open_map()
  for key in ["right", "right", "right", "left", "down", "down", "up"] {
    tab.press_in(css("#map"), key)
  }

  rest()
  expect text_of(tab, "#position") == "2 east, 1 south" and text_of(tab, "#bearing") == "7°"
}

test "beyond the map, a double click or tap walks her to the spot that she first pointed at" {
  set_time_limit(120s)
  pointer = each(Pointer.mouse, Pointer.finger)
  tab = visit_link(far_trees, tab: window_for(pointer, 1280, 720))
  pick_on_map(tab, 6, 4)
  for _ in 0..3 { tab.press("d") }
  rest()

  // The map has followed her 3 east, so (7, 3) is where (4, 3) was.
  for _ in 0..2 {
    press_map(tab, 4, 3, pointer: pointer)
    wait(150ms)
  }

  rest()
  expect text_of(tab, "#position") == "7 east, 3 north"
  expect text_of(tab, "#task").starts_with("You found a spot")
}

test "anywhere, a burst of presses walks her to the square that was under the first" {
  set_time_limit(3m)
  (pointer, seed) = each((Pointer.mouse, 1), (Pointer.finger, 2))
  tab = open_map(tab: window_for(pointer, 1280, 720))
  close_first_challenge(tab)
  tab.set_reduced_motion(true)
  row = tab.bounding_box(css("#map")).width / 13.0
  var rng = random.new(seed), east = 0, north = 0

  for (key, across, along) in [("d", 1, 0), ("w", 0, 1), ("a", -1, 0), ("s", 0, -1)] {
    for _ in 0..18 { tab.press(key) }
    (east, north) = (east + 18 * across, north + 18 * along)

    // Two bursts at one point are two picks after a pause. At two squares, they needn't wait.
    var column = 2 + rng.below(8), line = 1 + rng.below(11)
    for (pause, columns_on) in [(0ms, 0), (700ms, 0), (300ms, 2), (300ms, -1)] {
      wait(pause)
      column += columns_on
      east = east - east.clamp(-6, 6) + column - 6
      north = north - north.clamp(-2, 10) + 10 - line

      // She aims near a square's top, and a later press may slip into the next one.
      (x, y) = ((F64(column) + 0.5) * row, (F64(line) + 0.2) * row)
      press_at(tab, pointer, css("#map"), x, y)
      for _ in 0..rng.below(3) {
        wait(Duration.from_ms(50 + rng.below(400)))
        press_at(tab, pointer, css("#map"), x, y - 0.4 * row * rng.float())
      }

      expect text_of(tab, "#position") == position_of(east, north)
    }
  }
}

fn position_of(east: Int, north: Int) -> Text {
  if (east, north) == (0, 0) { return "At the gate" }
  "{east.abs()} {if east < 0 { "west" } else { "east" }}, "
    + "{north.abs()} {if north < 0 { "south" } else { "north" }}"
}

test "while she plants there are no arrow buttons, and each press of a double click counts" {
  tab = open_map()
  expect tab.count(css(".steps button")) == 4
  tab.click("Plant your own")
  expect tab.count(css(".steps button")) == 0
  press_map(tab, 2, 3)
  expect text_of(tab, "#cursor") == "2 east, 3 north: pink" and tab.count(css("li")) == 1
  wait(150ms)
  press_map(tab, 2, 3)
  expect text_of(tab, "#cursor") == "2 east, 3 north: white" and tab.count(css("li")) == 0

  tab.click("Cancel")
  tab.double_click("Step east")
  rest()
  expect text_of(tab, "#position, #solved") == "2 east, 0 north | 1 solved"
}

test "two quick presses aren't a double click if she has taken a step between them" {
  tab = open_map()
  press_map(tab, 3, 3)
  wait(100ms)
  tab.press("w")
  expect text_of(tab, "#position") == "3 east, 4 north"
  wait(100ms)
  press_map(tab, 3, 3)
  rest()
  expect text_of(tab, "#position, #solved") == "3 east, 3 north | 0 solved"
}

test "on the map, an arrow with Alt, Ctrl or Meta neither steps nor turns" {
  tab = open_map()
  for held in ["alt", "ctrl", "meta"] { tab.press_in(css("#map"), "{held}+up") }
  rest()
  expect text_of(tab, "#bearing, #position") == "7° | At the gate"
  tab.press("up")
  expect text_of(tab, "#position") == "0 east, 1 north"
}

test "the map's key explains each mark, the ring included" {
  tab = open_map()
  expect text_of(tab, "figcaption span") == "You | Visible | Hidden | Hides a pink tree | ↑ North"
}

test "with only a mouse, she steps past each edge of the map" {
  set_time_limit(120s)
  tab = visit_link(far_trees)
  (east, north, steps, position, is_answer) = each(
    (-6, -1, "west", "7 west, 1 south", true),
    (6, -2, "east south", "7 east, 3 south", true),
    (1, 10, "north", "1 east, 11 north", true),
    (0, -2, "south", "0 east, 3 south", false),
  )
  press_map(tab, east, north)
  for way in steps.words() { tab.click("Step {way}") }
  rest()
  expect text_of(tab, "#position") == position
  expect text_of(tab, "#task").starts_with("You found a spot") == is_answer
}
