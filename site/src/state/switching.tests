import test_tabs { css }
import ../helpers { open_map, pick_on_map, plant, reload_map, rest, set_own, state_of, text_of }
import ../rules/samples { eight_trees, three_trees }

with test_tabs

test "the next challenge turns her to face its trees" {
  tab = open_map()
  pick_on_map(tab, -1, 0)
  tab.click(css("li:last-child button"))
  rest()
  expect text_of(tab, "#bearing") == "41°"
  tab.click("Next challenge")
  rest()
  expect text_of(tab, "#bearing") == "7°" and text_of(tab, "#zoom") == "×1.0"
}

test "planting again keeps her own until another is set, and she still goes back to the first spot" {
  tab = open_map()
  tab.press("s")
  set_own(tab, three_trees)
  pick_on_map(tab, 0, 1)
  before = text_of(tab, "aside")
  for button in ["Plant your own", "Cancel"] { tab.click(button) }
  expect text_of(tab, "aside") == before

  set_own(tab, eight_trees)
  expect state_of(tab) == "At the gate | Your challenge | 0 solved | 0 of 8 visible"
  tab.click("Back to challenge 1")
  expect text_of(tab, "#position") == "0 east, 1 south"
}

test "going back to an answer that she never stopped on doesn't solve it" {
  tab = open_map()
  tab.press("a")
  set_own(tab, three_trees)
  pick_on_map(tab, 0, 1)
  tab.click("Back to challenge 1")
  rest()
  expect state_of(tab) == "1 west, 0 north | Challenge 1 | 0 solved | 3 of 3 visible"
}

test "near the orchard's edge, it starts at the gate" {
  tab = open_map()
  tab.store(:local, "spot", `{"east":999999950,"north":-1000000000}`)
  reload_map(tab)
  tab.click("Plant your own")
  expect tab.is_visible("You're too near the orchard's edge, so this one starts at the gate.")
  plant(tab, three_trees)
  tab.click("Set it")
  rest()
  expect state_of(tab) == "At the gate | Your challenge | 0 solved | 1 of 3 visible"
  tab.click("Back to challenge 1")
  rest()
  expect text_of(tab, "#position") == "999999950 east, 1000000000 south"
}
