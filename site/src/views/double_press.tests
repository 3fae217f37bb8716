import random
import test_tabs { css, wait }
import ../helpers {
  Pointer, close_first_challenge, open_map, pick_on_map, press_at, press_map, rest, text_of,
  visit_link, window_for,
}
import ../rules/samples { far_trees }

with test_tabs

test "beyond the map, a double click or tap walks her to the spot that she first pointed at" {
  set_time_limit(120s)
  pointer = each(Pointer.mouse, Pointer.finger)
  tab = visit_link(far_trees, tab: window_for(pointer, 1280, 720))
  pick_on_map(tab, 6, 4)
  for _ in 0..3 { tab.press("d") }
  rest()

  // The map has followed her 3 east, so (7, 3) is where (4, 3) was.
  for _ in 0..2 {
    press_map(tab, 4, 3, pointer: pointer)
    wait(150ms)
  }

  rest()
  expect text_of(tab, "#position") == "7 east, 3 north"
  expect text_of(tab, "#task").starts_with("You found a spot")
}

test "anywhere, a burst of presses walks her to the square that was under the first" {
  set_time_limit(3m)
  (pointer, seed) = each((Pointer.mouse, 1), (Pointer.finger, 2))
  tab = open_map(tab: window_for(pointer, 1280, 720))
  close_first_challenge(tab)
  tab.set_reduced_motion(true)
  row = tab.bounding_box(css("#map")).width / 13.0
  var rng = random.new(seed), east = 0, north = 0

  for (key, across, along) in [("d", 1, 0), ("w", 0, 1), ("a", -1, 0), ("s", 0, -1)] {
    for _ in 0..18 { tab.press(key) }
    (east, north) = (east + 18 * across, north + 18 * along)

    // Two bursts at one point are two picks after a pause. At two squares, they needn't wait.
    var column = 2 + rng.below(8), line = 1 + rng.below(11)
    for (pause, columns_on) in [(0ms, 0), (700ms, 0), (300ms, 2), (300ms, -1)] {
      wait(pause)
      column += columns_on
      east = east - east.clamp(-6, 6) + column - 6
      north = north - north.clamp(-2, 10) + 10 - line

      // She aims near a square's top, and a later press may slip into the next one.
      (x, y) = ((F64(column) + 0.5) * row, (F64(line) + 0.2) * row)
      press_at(tab, pointer, css("#map"), x, y)
      for _ in 0..rng.below(3) {
        wait(Duration.from_ms(50 + rng.below(400)))
        press_at(tab, pointer, css("#map"), x, y - 0.4 * row * rng.float())
      }

      expect text_of(tab, "#position") == position_of(east, north)
    }
  }
}

fn position_of(east: Int, north: Int) -> Text {
  if (east, north) == (0, 0) { return "At the gate" }
  "{east.abs()} {if east < 0 { "west" } else { "east" }}, "
    + "{north.abs()} {if north < 0 { "south" } else { "north" }}"
}

test "two quick presses aren't a double click if she has taken a step between them" {
  tab = open_map(tab: window_for(:mouse, 1280, 720))
  press_map(tab, 3, 3)
  wait(100ms)
  tab.press("w")
  expect text_of(tab, "#position") == "3 east, 4 north"
  wait(100ms)
  press_map(tab, 3, 3)
  rest()
  expect text_of(tab, "#position, #solved") == "3 east, 3 north | 0 solved"
}
