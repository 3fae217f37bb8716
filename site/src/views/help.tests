import test_tabs
import ../helpers { charted, open_map, open_orchard, reload_map, rest, set_own, state_of, text_of }
import ../rules/samples { three_trees }

with test_tabs

test "keys don't move her while the help is open" {
  tab = open_orchard()
  tab.click("Help")
  tab.press("w")
  tab.press("escape")
  expect text_of(tab, "#position") == "At the gate"
  tab.press("w")
  expect text_of(tab, "#position") == "0 east, 1 north"
}

test "starting over asks first, and then clears everything" {
  tab = open_map()
  tab.click("Next avenue to the right")
  tab.press("a")
  rest()
  tab.click("Help")
  tab.click("Start over")
  tab.click("Cancel")
  tab.click("Back to the orchard")
  expect text_of(tab, "#solved") == "1 solved" and charted(tab) == "1/5 6/7"
  expect text_of(tab, ".caption small") == "Looking north-east · on your chart"

  tab.click("Help")
  tab.click("Start over")
  tab.click("Clear it all")
  rest()
  expect text_of(tab, "#solved") == "0 solved"
  tab.reload()
  expect tab.is_visible("No avenues yet") and text_of(tab, "#position") == "At the gate"
}

test "starting over brings the chart back to its trunk" {
  tab = open_orchard()
  tab.press("=")
  rest()
  expect text_of(tab, "#avenue") == "1/8" and not tab.is_visible("Find 1/1")
  for button in ["Help", "Start over", "Clear it all"] { tab.click(button) }
  expect tab.is_visible("No avenues yet") and tab.is_visible("Find 1/1")
}

test "starting over takes back the hints" {
  tab = open_map()
  for button in ["Hint", "Help", "Start over", "Clear it all"] { tab.click(button) }
  expect text_of(tab, "#task").starts_with("Find a spot from which all 3")
}

test "starting over clears her own challenge, and any trees that she was picking" {
  tab = open_map()
  set_own(tab, three_trees)
  tab.press("s")
  for button in ["Plant your own", "Help", "Start over", "Clear it all"] { tab.click(button) }
  expect state_of(tab) == "At the gate | Challenge 1 | 0 solved | 2 of 3 visible"
  reload_map(tab)
  expect state_of(tab) == "At the gate | Challenge 1 | 0 solved | 2 of 3 visible"
}
