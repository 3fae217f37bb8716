import test_tabs
import ../helpers { press_map, rest, text_of, visit_link, window_for }
import ../rules/samples { far_trees }

with test_tabs

test "with only a mouse, she steps past each edge of the map" {
  set_time_limit(120s)
  tab = visit_link(far_trees, tab: window_for(:mouse, 1280, 720))
  (east, north, steps, position, is_answer) = each(
    (-6, -1, "west", "7 west, 1 south", true),
    (6, -2, "east south", "7 east, 3 south", true),
    (1, 10, "north", "1 east, 11 north", true),
    (0, -2, "south", "0 east, 3 south", false),
  )
  press_map(tab, east, north)
  for way in steps.words() { tab.click("Step {way}") }
  rest()
  expect text_of(tab, "#position") == position
  expect text_of(tab, "#task").starts_with("You found a spot") == is_answer
}
