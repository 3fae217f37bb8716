import test_tabs { wait }
import ../helpers {
  charted, open_map, open_planting, pick_on_map, plant, reload_map, rest, set_own, state_of,
  text_of,
}
import ../rules/samples { eight_trees, far_trees, three_trees }

with test_tabs

test "she's shown the nearest answer, and ends facing the last tree" {
  tab = open_map()
  set_own(tab, three_trees)
  expect state_of(tab) == "At the gate | Your challenge | 0 solved | 1 of 3 visible"
  expect not tab.screen().contains("beyond")
  tab.click("Show me")
  rest()
  expect text_of(tab, "#position") == "1 west, 1 south" and text_of(tab, ".sign-pink").contains("C")
  expect text_of(tab, "#avenue") == "2/3" and charted(tab) == "2/3"
  reload_map(tab)
  rest()
  expect text_of(tab, "#task") == "You were shown a spot for this one."
  expect not tab.is_visible("Next challenge")
}

test "solving her own leaves the numbered one open, even on a spot that answers both" {
  tab = open_map()
  set_own(tab, eight_trees)
  tab.press("a")
  wait(2s)
  expect tab.is_visible("Your challenge is solved: every pink tree is visible from here.")
  if each(false, true) { reload_map(tab) }
  rest()
  expect state_of(tab) == "1 west, 0 north | Your challenge | 0 solved | 8 of 8 visible"
  expect text_of(tab, "#task").starts_with("You found a spot")

  tab.click("Back to challenge 1")
  rest()
  expect state_of(tab) == "At the gate | Challenge 1 | 0 solved | 2 of 3 visible"
  expect tab.is_visible("Show me") and tab.stored(:local, "challenge") is none
  tab.press("a")
  rest()
  expect text_of(tab, "#solved") == "1 solved"
}

test "with no answer on the map, she's shown the nearest beyond it" {
  tab = open_planting()
  plant(tab, far_trees)
  expect text_of(tab, "#verdict")
    == "None on the map. The nearest answer is 8 steps from the start."
  tab.click("Set it")
  expect text_of(tab, "#task").starts_with("The answers lie beyond the map.")
  tab.click("Show me")
  rest()
  expect state_of(tab) == "7 west, 1 south | Your challenge | 0 solved | 6 of 6 visible"
}

test "a save that's damaged or has no answer isn't set, and she's back where she left off" {
  tab = open_map()
  set_own(tab, three_trees)
  pick_on_map(tab, -2, 2)
  impossible = `{"planted":{"start":{"east":0,"north":0},"trees":"0,2,0,3,1,2,1,3"}}`
  tab.store(:local, "own", each(impossible, `{"planted":`))
  reload_map(tab)
  rest()
  expect state_of(tab) == "At the gate | Challenge 1 | 0 solved | 2 of 3 visible"
  set_own(tab, three_trees)
  expect tab.is_visible("Your challenge")
}

test "she can play her own when the browser won't save anything" {
  tab = open_map()
  tab.set_storage_full(true)
  tab.press("s")
  set_own(tab, three_trees)
  pick_on_map(tab, -1, 1)
  expect text_of(tab, "#task").starts_with("You found a spot")
    and text_of(tab, "#solved") == "0 solved"
  tab.click("Back to challenge 1")
  expect text_of(tab, "#position, h2") == "0 east, 1 south | Challenge 1"
}

test "a tab that slept through another's planting neither solves the numbered one nor spoils the new" {
  set_time_limit(120s)
  tab = open_map()
  (had_one, press) = each(
    (false, "a"),
    (true, "a"),
    (true, "Hint"),
    (true, "Show me"),
    (true, "Back to challenge 1"),
  )
  if had_one { set_own(tab, eight_trees) }
  newer = `{"planted":{"start":{"east":0,"north":0},"trees":"0,2,0,3,1,2"}}`
  tab.store(:local, "own", newer, is_heard: false)
  if press == "a" { tab.press(press) } else { tab.click(press) }
  rest()
  expect text_of(tab, "h2, #solved") == "Your challenge | 0 solved"
  expect text_of(tab, "#task").starts_with("Find a spot from which all 3")
}
