// From 1 west of the gate, the first challenge's trees are down 2/3, 5/7 and 6/7.
import test_tabs { BrowserTab, becomes_true, wait }
import ../helpers { charted, open_map, open_orchard, rest, text_of }

with test_tabs

// The pink trees that she faces in the next few seconds, in order, by their avenues.
fn pink_trees_faced(tab: BrowserTab) -> List<Text> {
  var names = List<Text>()
  for _ in 0..24 {
    wait(250ms)
    name = text_of(tab, "#avenue")
    if name is "2/3" | "5/7" | "6/7" and names.last() != name { names.push(name) }
  }

  names
}

test "at an answer she's turned past each pink tree, and only the last one's avenue flowers" {
  set_time_limit(120s)
  tab = open_map()
  is_reduced = each(false, true)
  tab.set_reduced_motion(is_reduced)
  if each("solved", "shown") == "solved" { tab.press("a") } else { tab.click("Show me") }
  expect pink_trees_faced(tab).join(" ") == (if is_reduced { "6/7" } else { "2/3 5/7 6/7" })
  expect text_of(tab, "#bearing") == "41°" and charted(tab) == "6/7"
}

test "her own turn, zoom, lean or step ends the tour, and only the avenue where it ends flowers" {
  set_time_limit(120s)
  tab = open_map()
  tab.click("Show me")
  expect becomes_true(3s, () => text_of(tab, "#avenue") == "2/3")
  (key, ends_on) = each(("shift+left", "3/4"), ("+", "2/3"), ("l", "2/3"), ("s", "2/3"))
  tab.press(key)
  rest()
  expect text_of(tab, "#avenue") == ends_on and charted(tab) == ends_on
}

test "a turn on the way to an answer that she's being shown calls off the tour" {
  tab = open_map()
  tab.click("Show me")
  tab.press("right")
  rest()
  expect text_of(tab, "#in-sight") == "3 of 3 visible" and text_of(tab, "#bearing") == "9°"
}

test "the next challenge ends the tour" {
  tab = open_map()
  tab.click("Show me")
  wait(1500ms)
  tab.click("Next challenge")
  rest()
  expect text_of(tab, "#bearing") == "7°" and charted(tab) == ""
}

test "with reduced motion, she arrives at once" {
  tab = open_orchard()
  tab.set_reduced_motion(true)
  tab.click("Find 1/0")
  wait(600ms)
  expect text_of(tab, "#bearing") == "90°"
}

test "walking stops a billion rows out" {
  tab = open_orchard()
  tab.store(:local, "spot", `{"east":999999999,"north":-1000000000}`)
  tab.reload()
  for key in ["d", "d", "s"] { tab.press(key) }
  rest()
  expect text_of(tab, "#position") == "1000000000 east, 1000000000 south"
}
