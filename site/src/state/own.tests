import test_tabs { wait }
import ../helpers {
  charted, open_map, open_planting, pick_on_map, plant, reload_map, rest, set_own, state_of,
  text_of,
}
import ../rules/samples { eight_trees, far_trees, three_trees }

with test_tabs

test "she's shown the nearest answer, and ends facing the last tree" {
  tab = open_map()
  set_own(tab, three_trees)
  expect state_of(tab) == "At the gate | Your challenge | 0 solved | 1 of 3 visible"
  expect not tab.screen().contains("beyond")
  tab.click("Show me")
  rest()
  expect text_of(tab, "#position") == "1 west, 1 south" and text_of(tab, ".sign-pink").contains("C")
  expect text_of(tab, "#avenue") == "2/3" and charted(tab) == "2/3"
  reload_map(tab)
  rest()
  expect text_of(tab, "#task") == "You were shown a spot for this one."
  expect not tab.is_visible("Next challenge")
}

test "solving her own leaves the numbered one open, even on a spot that answers both" {
  tab = open_map()
  set_own(tab, eight_trees)
  tab.press("a")
  wait(2s)
  expect tab.is_visible("Your challenge is solved: every pink tree is visible from here.")
  if each(false, true) { reload_map(tab) }
  rest()
  expect state_of(tab) == "1 west, 0 north | Your challenge | 0 solved | 8 of 8 visible"
  expect text_of(tab, "#task").starts_with("You found a spot")

  tab.click("Back to challenge 1")
  rest()
  expect state_of(tab) == "At the gate | Challenge 1 | 0 solved | 2 of 3 visible"
  expect tab.is_visible("Show me") and tab.stored(:local, "challenge") is none
  tab.press("a")
  rest()
  expect text_of(tab, "#solved") == "1 solved"
}

test "with no answer on the map, she's shown the nearest beyond it" {
  tab = open_planting()
  plant(tab, far_trees)
  expect text_of(tab, "#verdict")
    == "None on the map. The nearest answer is 8 steps from the start."
  tab.click("Set it")
  expect text_of(tab, "#task").starts_with("The answers lie beyond the map.")
  tab.click("Show me")
  rest()
  expect state_of(tab) == "7 west, 1 south | Your challenge | 0 solved | 6 of 6 visible"
}

test "each challenge keeps its own hints and its own start" {
  tab = open_map()
  tab.click("Hint")
  pick_on_map(tab, 3, 0)
  set_own(tab, three_trees)
  expect text_of(tab, "#task").starts_with("Find a spot")
  for _ in 0..2 { tab.click("Hint") }
  tab.press("s")
  reload_map(tab)
  expect text_of(tab, "#task").ends_with("of 2 or 3.")
    and text_of(tab, "#position") == "3 east, 1 south"
  tab.click("Back to start")
  expect text_of(tab, "#position") == "3 east, 0 north"
  tab.click("Back to challenge 1")
  expect text_of(tab, "#task").ends_with("a factor of 2.")
}

test "planting again keeps her own until another is set, and she still goes back to the first spot" {
  tab = open_map()
  tab.press("s")
  set_own(tab, three_trees)
  pick_on_map(tab, 0, 1)
  before = text_of(tab, "aside")
  for button in ["Plant your own", "Cancel"] { tab.click(button) }
  expect text_of(tab, "aside") == before

  set_own(tab, eight_trees)
  expect state_of(tab) == "At the gate | Your challenge | 0 solved | 0 of 8 visible"
  tab.click("Back to challenge 1")
  expect text_of(tab, "#position") == "0 east, 1 south"
}

test "going back to an answer that she never stopped on doesn't solve it" {
  tab = open_map()
  tab.press("a")
  set_own(tab, three_trees)
  pick_on_map(tab, 0, 1)
  tab.click("Back to challenge 1")
  rest()
  expect state_of(tab) == "1 west, 0 north | Challenge 1 | 0 solved | 3 of 3 visible"
}

test "near the orchard's edge, it starts at the gate" {
  tab = open_map()
  tab.store(:local, "spot", `{"east":999999950,"north":-1000000000}`)
  reload_map(tab)
  tab.click("Plant your own")
  expect tab.is_visible("You're too near the orchard's edge, so this one starts at the gate.")
  plant(tab, three_trees)
  tab.click("Set it")
  rest()
  expect state_of(tab) == "At the gate | Your challenge | 0 solved | 1 of 3 visible"
  tab.click("Back to challenge 1")
  rest()
  expect text_of(tab, "#position") == "999999950 east, 1000000000 south"
}

test "starting over clears her own challenge, and any trees that she was picking" {
  tab = open_map()
  set_own(tab, three_trees)
  tab.press("s")
  for button in ["Plant your own", "Help", "Start over", "Clear it all"] { tab.click(button) }
  expect state_of(tab) == "At the gate | Challenge 1 | 0 solved | 2 of 3 visible"
  reload_map(tab)
  expect state_of(tab) == "At the gate | Challenge 1 | 0 solved | 2 of 3 visible"
}

test "a save that's damaged or has no answer isn't set, and she's back where she left off" {
  tab = open_map()
  set_own(tab, three_trees)
  pick_on_map(tab, -2, 2)
  impossible = `{"planted":{"start":{"east":0,"north":0},"trees":"0,2,0,3,1,2,1,3"}}`
  tab.store(:local, "own", each(impossible, `{"planted":`))
  reload_map(tab)
  rest()
  expect state_of(tab) == "At the gate | Challenge 1 | 0 solved | 2 of 3 visible"
  set_own(tab, three_trees)
  expect tab.is_visible("Your challenge")
}

test "she can play her own when the browser won't save anything" {
  tab = open_map()
  tab.set_storage_full(true)
  tab.press("s")
  set_own(tab, three_trees)
  pick_on_map(tab, -1, 1)
  expect text_of(tab, "#task").starts_with("You found a spot")
    and text_of(tab, "#solved") == "0 solved"
  tab.click("Back to challenge 1")
  expect text_of(tab, "#position, h2") == "0 east, 1 south | Challenge 1"
}

test "a walk in her own doesn't solve the numbered one if another tab drops hers on the way" {
  (first, second) = (open_map(), open_map())
  set_own(first, eight_trees)
  second.press("a")
  first.click("Back to challenge 1")
  rest()
  expect state_of(second) == "1 west, 0 north | Challenge 1 | 0 solved | 3 of 3 visible"
}

test "a tab that slept through another's planting neither solves the numbered one nor spoils the new" {
  set_time_limit(120s)
  tab = open_map()
  (had_one, press) = each(
    (false, "a"),
    (true, "a"),
    (true, "Hint"),
    (true, "Show me"),
    (true, "Back to challenge 1"),
  )
  if had_one { set_own(tab, eight_trees) }
  newer = `{"planted":{"start":{"east":0,"north":0},"trees":"0,2,0,3,1,2"}}`
  tab.store(:local, "own", newer, is_heard: false)
  if press == "a" { tab.press(press) } else { tab.click(press) }
  rest()
  expect text_of(tab, "h2, #solved") == "Your challenge | 0 solved"
  expect text_of(tab, "#task").starts_with("Find a spot from which all 3")
}

test "both challenges open from their saves, each with its own spot and hints" {
  tab = open_map()
  for (key, saved) in [
    ("challenge", `{"number":2,"start":{"east":1,"north":0},"outcome":"open","solved_before":1}`),
    ("hints", "[[2,1]]"),
    ("spot", `{"east":3,"north":0}`),
    (
      "own",
      `{"planted":{"start":{"east":3,"north":0},"trees":"0,2,0,3,1,2"},"outcome":"open","hint_count":2}`,
    ),
    ("own_spot", `{"east":3,"north":-1}`),
  ] {
    tab.store(:local, key, saved, is_heard: false)
  }

  reload_map(tab)
  expect state_of(tab) == "3 east, 1 south | Your challenge | 1 solved | 1 of 3 visible"
  expect text_of(tab, "#task").ends_with("a factor of 2 or 3.")
  tab.click("Back to challenge 2")
  rest()
  expect state_of(tab) == "3 east, 0 north | Challenge 2 | 1 solved | 1 of 4 visible"
  expect text_of(tab, "#task").ends_with("a factor of 2.")
}
