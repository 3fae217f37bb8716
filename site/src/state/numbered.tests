import test_tabs { css }
import ../helpers { open_map, pick_on_map, reload_map, rest, text_of }

with test_tabs

test "a saved challenge comes back with the same trees, measured from its own start" {
  tab = open_map()
  tab.store(:local, "challenge", `{"number":13,"start":{"east":20,"north":-1},"solved_before":7}`)
  reload_map(tab)
  expect tab.is_visible("Challenge 13") and text_of(tab, "#solved") == "7 solved"
  tab.click("Back to start")
  expect text_of(tab, "#position") == "20 east, 1 south"
  expect tab.texts(css("li")) == [
    "A 2 west, 4 north Hidden: factor of 2",
    "B 1 west, 4 north Visible",
    "C 0 east, 8 north Hidden: factor of 8",
    "D 1 east, 8 north Visible",
    "E 2 east, 8 north Hidden: factor of 2",
    "F 3 east, 3 north Hidden: factor of 3",
    "G 3 east, 7 north Visible",
    "H 5 east, 6 north Visible",
  ]
}

// Each spot is measured from its challenge's start, so this needs the map to move on too.
test "the count carries on through a run of challenges, and leaves out one that she was shown" {
  set_time_limit(120s)
  tab = open_map()
  var counts = List<Text>()
  answers: List<(Int, Int)?> = [(-1, 0), (6, 9), none, (5, -2)]
  for answer in answers {
    if answer is some((east, north)) {
      pick_on_map(tab, east, north)
    } else {
      tab.click("Show me")
      rest()
    }

    tab.click("Next challenge")
    counts.push(text_of(tab, "#solved"))
  }

  expect counts == ["1 solved", "2 solved", "2 solved", "3 solved"]
  expect tab.is_visible("Challenge 5")
}

test "two tabs that solve it together count it once" {
  (first, second) = (open_map(), open_map())
  first.press("a")
  second.press("a")
  rest()
  first.click("Next challenge")
  rest()
  expect second.is_visible("Challenge 2") and text_of(second, "#solved") == "1 solved"
}

test "a tab that slept through another's progress doesn't save over it" {
  tab = open_map()
  press = each("a", "Show me", "Next challenge")
  if press == "Next challenge" { pick_on_map(tab, -1, 0) }
  tab.store(:local, "challenge", `{"number":6,"solved_before":5}`, is_heard: false)
  if press == "a" { tab.press(press) } else { tab.click(press) }
  rest()
  expect tab.is_visible("Challenge 6") and text_of(tab, "#solved") == "5 solved"
  expect tab.is_visible("Show me") and tab.count(css(".petals")) == 0
}

test "a damaged count of hints loses only the hints" {
  tab = open_map()
  tab.store(:local, "challenge", `{"number":3,"solved_before":2}`)
  tab.store(:local, "hints", each("[[3,6]]", "[[3,-1]]", "five"))
  tab.click("Hint")
  expect text_of(tab, "#task").ends_with("a factor of 2.") and text_of(tab, "#solved") == "2 solved"
}

test "she can still play when the browser won't save anything" {
  tab = open_map()
  tab.set_storage_full(true)
  pick_on_map(tab, -1, 0)
  expect text_of(tab, "#solved") == "1 solved"
  tab.click("Next challenge")
  expect tab.is_visible("Challenge 2") and text_of(tab, "#solved") == "1 solved"
}
