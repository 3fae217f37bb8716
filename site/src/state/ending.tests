// The spots 1 west and 1 east of the gate both answer the first challenge.
import test_tabs { BrowserTab, css, wait }
import ../helpers {
  open_map, open_orchard, pick_on_map, press_map, reload_map, rest, set_own, state_of, text_of,
}
import ../rules/samples { eight_trees, three_trees }

with test_tabs

test "any spot that sees every tree solves it, just once, and the next starts from there" {
  tab = open_map()
  pick_on_map(tab, -2, 2)
  expect text_of(tab, "#in-sight") == "3 of 3 visible" and text_of(tab, "#solved") == "1 solved"
  pick_on_map(tab, -1, 0)
  tab.double_click("Next challenge")

  reload_map(tab)
  expect tab.is_visible("Challenge 2") and tab.count(css("li")) == 4 and tab.is_visible("Show me")
  expect text_of(tab, "#solved") == "1 solved" and text_of(tab, "#position") == "1 west, 0 north"
  expect tab.is_disabled("Back to start")
}

test "walking through an answer doesn't solve it" {
  tab = open_map()
  tab.press("a")
  wait(300ms)
  tab.press("a")
  rest()
  expect text_of(tab, "#in-sight") == "2 of 3 visible" and text_of(tab, "#solved") == "0 solved"
}

// Holds a key down until she has set off for this position.
fn hold(tab: BrowserTab, key: Str, position: Str, repeat_time: Duration = 33ms) {
  tab.key_down(key)
  while text_of(tab, "#position") != position {
    wait(repeat_time)
    tab.key_repeat(key)
  }

  tab.key_up(key)
  rest()
}

test "walking through an answer with the key held down doesn't solve it" {
  tab = open_map()
  hold(tab, "a", "2 west, 0 north")
  expect text_of(tab, "#in-sight") == "2 of 3 visible" and text_of(tab, "#solved") == "0 solved"
}

test "only the spot where she lets go counts, at any rate of repeat, with or without motion" {
  set_time_limit(120s)
  tab = open_map()
  tab.set_reduced_motion(each(false, true))
  repeat_time = each(50ms, 150ms)
  tab.focus(css("#map"))
  hold(tab, "left", "2 west, 0 north", repeat_time: repeat_time)
  hold(tab, "d", "At the gate", repeat_time: repeat_time)
  expect text_of(tab, "#solved") == "0 solved"
  hold(tab, "a", "1 west, 0 north", repeat_time: repeat_time)
  expect text_of(tab, "#solved") == "1 solved"
}

test "she can be shown an answer, which doesn't count as solving it" {
  tab = open_map()
  tab.double_click("Show me")
  rest()
  expect text_of(tab, "#in-sight") == "3 of 3 visible" and text_of(tab, "#solved") == "0 solved"
  tab.click("Next challenge")
  expect tab.is_visible("Challenge 2") and text_of(tab, "#solved") == "0 solved"
}

test "an answer that she was walking to isn't counted once she has begun to plant" {
  tab = open_map()
  tab.press("a")
  wait(300ms)
  tab.click("Plant your own")
  rest()
  tab.click("Cancel")
  rest()
  expect text_of(tab, "#in-sight") == "3 of 3 visible" and text_of(tab, "#solved") == "0 solved"
}

test "a walk that's still under way when she cancels counts, and one that has ended doesn't" {
  set_time_limit(120s)
  tab = open_map()
  is_own = each(false, true)
  if is_own { set_own(tab, three_trees) }
  if is_own { press_map(tab, 5, -1) } else { press_map(tab, -6, -2) }
  tab.click("Plant your own")
  has_arrived = each(false, true)
  wait(if has_arrived { 5s } else { 500ms })
  tab.click("Cancel")
  rest()
  expect text_of(tab, "#in-sight") == "3 of 3 visible"
  if has_arrived {
    expect tab.is_visible("Show me") and text_of(tab, "#solved") == "0 solved"
    reload_map(tab)
    rest()
  }

  expect text_of(tab, "#task").starts_with("You found a spot")
  expect text_of(tab, "#solved") == (if is_own { "0 solved" } else { "1 solved" })
}

test "a walk in her own doesn't solve the numbered one if another tab drops hers on the way" {
  (first, second) = (open_map(), open_map())
  set_own(first, eight_trees)
  second.press("a")
  first.click("Back to challenge 1")
  rest()
  expect state_of(second) == "1 west, 0 north | Challenge 1 | 0 solved | 3 of 3 visible"
}

test "petals fall once when she finds a spot, even with the map closed" {
  tab = open_orchard()
  tab.press("a")
  wait(2s)
  expect tab.count(css(".petals")) == 1
  expect tab.is_visible("Challenge 1 solved: every pink tree is visible from here.")
  tab.press("d")
  rest()
  tab.press("a")
  wait(2s)
  expect tab.count(css(".petals")) == 0
}
