// The first challenge's trees are 3 west and 3 north, 4 east and 7 north, and 5 east and 7 north.
import test_tabs { BrowserTab }
import ../helpers {
  map_color, map_green, open_map, pick_on_map, reload_map, rest, set_own, state_of, text_of,
  window_for,
}
import ../rules/samples { three_trees }

with test_tabs

test "each hint darkens the spots that one more factor spoils, until the next challenge" {
  tab = open_map()

  // A is 4 west and 2 north of (1, 1), and 6 west and 3 north of (3, 0). (-1, 0) is an answer.
  spots = [(1, 1), (3, 0), (-1, 0)]
  for expected in [[true, false, false], [true, true, false], [true, true, false]] {
    tab.click("Hint")
    expect spots.map(((east, north)) => map_color(tab, east, north, nudge: 9.0).g < 110) == expected
  }

  expect text_of(tab, "#task").ends_with("a factor of 2 or 3 or 5.")
  for _ in 0..2 { tab.click("Hint") }
  expect tab.is_disabled("Hint") and text_of(tab, "#task").ends_with("of 2 or 3 or 5 or 7 or 11.")
  pick_on_map(tab, -1, 0)
  tab.click("Next challenge")
  expect tab.is_enabled("Hint")
    and text_of(tab, "#task").starts_with("Find a spot from which all 4")
}

// How green the grass is on each of the map's 169 squares.
fn greens(tab: BrowserTab) -> Map<(Int, Int), Int> {
  var found = Map<(Int, Int), Int>()
  for east in -6..=6 {
    for north in -2..=10 { found[(east, north)] = map_green(tab, east, north) }
  }

  found
}

test "each hint darkens every square that its factor spoils, and no other" {
  set_time_limit(120s)
  tab = open_map()
  unhinted = greens(tab)
  var spoiled = Set<(Int, Int)>()
  for factor in [2, 3, 5] {
    spoiled_before = spoiled.size
    for (east, north) in unhinted.keys() {
      for (x, y) in [(-3, 3), (4, 7), (5, 7)] {
        if (x - east) % factor == 0 and (y - north) % factor == 0 { spoiled.add((east, north)) }
      }
    }

    tab.click("Hint")
    dark = greens(tab).filter((square, green) => green < (unhinted.get(square) else 0) - 20)
    expect dark.keys().sorted() == spoiled.keys().sorted()
    expect spoiled.size > spoiled_before
  }
}

test "five hints leave only the answers light, and a reload keeps the hints so far" {
  set_time_limit(120s)
  tab = open_map()
  tab.store(:local, "challenge", `{"number":2}`)
  unhinted = greens(tab)
  var light = List<(Int, Int)>()
  for count in [42, 28, 22, 20, 19] {
    tab.click("Hint")
    if count == 22 { reload_map(tab) }

    light =
      greens(tab).filter((square, green) => green >= (unhinted.get(square) else 0) - 20).keys()
    expect light.size == count
  }

  pink = [(-2, 8), (-1, 3), (3, 4), (5, 9)]
  expect light.all(((east, north)) => pink.all(((x, y)) => (x - east).gcd(y - north) == 1))
}

test "each challenge keeps its own hints and its own start" {
  tab = open_map()
  tab.click("Hint")
  pick_on_map(tab, 3, 0)
  set_own(tab, three_trees)
  expect text_of(tab, "#task").starts_with("Find a spot")
  for _ in 0..2 { tab.click("Hint") }
  tab.press("s")
  reload_map(tab)
  expect text_of(tab, "#task").ends_with("of 2 or 3.")
    and text_of(tab, "#position") == "3 east, 1 south"
  tab.click("Back to start")
  expect text_of(tab, "#position") == "3 east, 0 north"
  tab.click("Back to challenge 1")
  expect text_of(tab, "#task").ends_with("a factor of 2.")
}

test "both challenges open from their saves, each with its own spot and hints" {
  tab = open_map(tab: window_for(:mouse, 1280, 720))
  for (key, saved) in [
    ("challenge", `{"number":2,"start":{"east":1,"north":0},"outcome":"open","solved_before":1}`),
    ("hints", "[[2,1]]"),
    ("spot", `{"east":3,"north":0}`),
    (
      "own",
      `{"planted":{"start":{"east":3,"north":0},"trees":"0,2,0,3,1,2"},"outcome":"open","hint_count":2}`,
    ),
    ("own_spot", `{"east":3,"north":-1}`),
  ] {
    tab.store(:local, key, saved, is_heard: false)
  }

  reload_map(tab)
  expect state_of(tab) == "3 east, 1 south | Your challenge | 1 solved | 1 of 3 visible"
  expect text_of(tab, "#task").ends_with("a factor of 2 or 3.")
  tab.click("Back to challenge 2")
  rest()
  expect state_of(tab) == "3 east, 0 north | Challenge 2 | 1 solved | 1 of 4 visible"
  expect text_of(tab, "#task").ends_with("a factor of 2.")
}
