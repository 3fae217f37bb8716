// The first challenge's trees are 3 west and 3 north, 4 east and 7 north, and 5 east and 7 north.
import random
import test_tabs { BrowserTab, css, wait }
import ../helpers {
  map_color, map_green, open_map, pick_on_map, press_map, reload_map, rest, text_of, visit_link,
  window_for,
}
import ../rules/samples { far_trees, northern_trees }

with test_tabs

test "the list says where each tree is, and why it's hidden" {
  tab = open_map()
  expect tab.texts(css("li")) == [
    "A 3 west, 3 north Hidden: factor of 3",
    "B 4 east, 7 north Visible",
    "C 5 east, 7 north Visible",
  ]
  expect text_of(tab, "#in-sight") == "2 of 3 visible" and text_of(tab, "li .seen b") == "B | C"

  pick_on_map(tab, 5, 7)
  expect tab.texts(css("li")) == [
    "A 8 west, 4 south Hidden: factor of 4",
    "B 1 west, 0 north Visible",
    "C 0 east, 0 north You're in its place",
  ]
  expect text_of(tab, "#in-sight") == "1 of 3 visible" and text_of(tab, "#solved") == "0 solved"

  tab.click(css("li:first-child button"))
  rest()
  expect text_of(tab, "#avenue") == "2/1" and text_of(tab, "#bearing") == "243°"
  tab.click("Back to start")
  expect text_of(tab, "#position") == "At the gate"
}

test "any spot that sees every tree solves it, just once, and the next starts from there" {
  tab = open_map()
  pick_on_map(tab, -2, 2)
  expect text_of(tab, "#in-sight") == "3 of 3 visible" and text_of(tab, "#solved") == "1 solved"
  pick_on_map(tab, -1, 0)
  tab.double_click("Next challenge")

  reload_map(tab)
  expect tab.is_visible("Challenge 2") and tab.count(css("li")) == 4 and tab.is_visible("Show me")
  expect text_of(tab, "#solved") == "1 solved" and text_of(tab, "#position") == "1 west, 0 north"
  expect tab.is_disabled("Back to start")
}

test "the next challenge turns her to face its trees" {
  tab = open_map()
  pick_on_map(tab, -1, 0)
  tab.click(css("li:last-child button"))
  rest()
  expect text_of(tab, "#bearing") == "41°"
  tab.click("Next challenge")
  rest()
  expect text_of(tab, "#bearing") == "7°" and text_of(tab, "#zoom") == "×1.0"
}

test "a saved challenge comes back with the same trees, measured from its own start" {
  tab = open_map()
  tab.store(:local, "challenge", `{"number":13,"start":{"east":20,"north":-1},"solved_before":7}`)
  reload_map(tab)
  expect tab.is_visible("Challenge 13") and text_of(tab, "#solved") == "7 solved"
  tab.click("Back to start")
  expect text_of(tab, "#position") == "20 east, 1 south"
  expect tab.texts(css("li")) == [
    "A 2 west, 4 north Hidden: factor of 2",
    "B 1 west, 4 north Visible",
    "C 0 east, 8 north Hidden: factor of 8",
    "D 1 east, 8 north Visible",
    "E 2 east, 8 north Hidden: factor of 2",
    "F 3 east, 3 north Hidden: factor of 3",
    "G 3 east, 7 north Visible",
    "H 5 east, 6 north Visible",
  ]
}

test "walking through an answer doesn't solve it" {
  tab = open_map()
  tab.press("a")
  wait(300ms)
  tab.press("a")
  rest()
  expect text_of(tab, "#in-sight") == "2 of 3 visible" and text_of(tab, "#solved") == "0 solved"
}

// Holds a key down until she has set off for this position.
fn hold(tab: BrowserTab, key: Str, position: Str, repeat_time: Duration = 33ms) {
  tab.key_down(key)
  while text_of(tab, "#position") != position {
    wait(repeat_time)
    tab.key_repeat(key)
  }

  tab.key_up(key)
  rest()
}

test "walking through an answer with the key held down doesn't solve it" {
  tab = open_map()
  hold(tab, "a", "2 west, 0 north")
  expect text_of(tab, "#in-sight") == "2 of 3 visible" and text_of(tab, "#solved") == "0 solved"
}

test "only the spot where she lets go counts, at any rate of repeat, with or without motion" {
  set_time_limit(120s)
  tab = open_map()
  tab.set_reduced_motion(each(false, true))
  repeat_time = each(50ms, 150ms)
  tab.focus(css("#map"))
  hold(tab, "left", "2 west, 0 north", repeat_time: repeat_time)
  hold(tab, "d", "At the gate", repeat_time: repeat_time)
  expect text_of(tab, "#solved") == "0 solved"
  hold(tab, "a", "1 west, 0 north", repeat_time: repeat_time)
  expect text_of(tab, "#solved") == "1 solved"
}

test "she can be shown an answer, which doesn't count as solving it" {
  tab = open_map()
  tab.double_click("Show me")
  rest()
  expect text_of(tab, "#in-sight") == "3 of 3 visible" and text_of(tab, "#solved") == "0 solved"
  tab.click("Next challenge")
  expect tab.is_visible("Challenge 2") and text_of(tab, "#solved") == "0 solved"
}

// Each spot is measured from its challenge's start, so this needs the map to move on too.
test "the count carries on through a run of challenges, and leaves out one that she was shown" {
  set_time_limit(120s)
  tab = open_map()
  var counts = List<Text>()
  answers: List<(Int, Int)?> = [(-1, 0), (6, 9), none, (5, -2)]
  for answer in answers {
    if answer is some((east, north)) {
      pick_on_map(tab, east, north)
    } else {
      tab.click("Show me")
      rest()
    }

    tab.click("Next challenge")
    counts.push(text_of(tab, "#solved"))
  }

  expect counts == ["1 solved", "2 solved", "2 solved", "3 solved"]
  expect tab.is_visible("Challenge 5")
}

test "two tabs that solve it together count it once" {
  (first, second) = (open_map(), open_map())
  first.press("a")
  second.press("a")
  rest()
  first.click("Next challenge")
  rest()
  expect second.is_visible("Challenge 2") and text_of(second, "#solved") == "1 solved"
}

test "a tab that slept through another's progress doesn't save over it" {
  tab = open_map()
  press = each("a", "Show me", "Next challenge")
  if press == "Next challenge" { pick_on_map(tab, -1, 0) }
  tab.store(:local, "challenge", `{"number":6,"solved_before":5}`, is_heard: false)
  if press == "a" { tab.press(press) } else { tab.click(press) }
  rest()
  expect tab.is_visible("Challenge 6") and text_of(tab, "#solved") == "5 solved"
  expect tab.is_visible("Show me") and tab.count(css(".petals")) == 0
}

test "each hint darkens the spots that one more factor spoils, until the next challenge" {
  tab = open_map()

  // A is 4 west and 2 north of (1, 1), and 6 west and 3 north of (3, 0). (-1, 0) is an answer.
  spots = [(1, 1), (3, 0), (-1, 0)]
  for expected in [[true, false, false], [true, true, false], [true, true, false]] {
    tab.click("Hint")
    expect spots.map(((east, north)) => map_color(tab, east, north, nudge: 9.0).g < 110) == expected
  }

  expect text_of(tab, "#task").ends_with("a factor of 2 or 3 or 5.")
  for _ in 0..2 { tab.click("Hint") }
  expect tab.is_disabled("Hint") and text_of(tab, "#task").ends_with("of 2 or 3 or 5 or 7 or 11.")
  pick_on_map(tab, -1, 0)
  tab.click("Next challenge")
  expect tab.is_enabled("Hint")
    and text_of(tab, "#task").starts_with("Find a spot from which all 4")
}

// How green the grass is on each of the map's 169 squares.
fn greens(tab: BrowserTab) -> Map<(Int, Int), Int> {
  var found = Map<(Int, Int), Int>()
  for east in -6..=6 {
    for north in -2..=10 { found[(east, north)] = map_green(tab, east, north) }
  }

  found
}

test "each hint darkens every square that its factor spoils, and no other" {
  set_time_limit(120s)
  tab = open_map()
  unhinted = greens(tab)
  var spoiled = Set<(Int, Int)>()
  for factor in [2, 3, 5] {
    spoiled_before = spoiled.size
    for (east, north) in unhinted.keys() {
      for (x, y) in [(-3, 3), (4, 7), (5, 7)] {
        if (x - east) % factor == 0 and (y - north) % factor == 0 { spoiled.add((east, north)) }
      }
    }

    tab.click("Hint")
    dark = greens(tab).filter((square, green) => green < (unhinted.get(square) else 0) - 20)
    expect dark.keys().sorted() == spoiled.keys().sorted()
    expect spoiled.size > spoiled_before
  }
}

test "five hints leave only the answers light, and a reload keeps the hints so far" {
  set_time_limit(120s)
  tab = open_map()
  tab.store(:local, "challenge", `{"number":2}`)
  unhinted = greens(tab)
  var light = List<(Int, Int)>()
  for count in [42, 28, 22, 20, 19] {
    tab.click("Hint")
    if count == 22 { reload_map(tab) }

    light =
      greens(tab).filter((square, green) => green >= (unhinted.get(square) else 0) - 20).keys()
    expect light.size == count
  }

  pink = [(-2, 8), (-1, 3), (3, 4), (5, 9)]
  expect light.all(((east, north)) => pink.all(((x, y)) => (x - east).gcd(y - north) == 1))
}

test "a damaged count of hints loses only the hints" {
  tab = open_map()
  tab.store(:local, "challenge", `{"number":3,"solved_before":2}`)
  tab.store(:local, "hints", each("[[3,6]]", "[[3,-1]]", "five"))
  tab.click("Hint")
  expect text_of(tab, "#task").ends_with("a factor of 2.") and text_of(tab, "#solved") == "2 solved"
}

test "she can still play when the browser won't save anything" {
  tab = open_map()
  tab.set_storage_full(true)
  pick_on_map(tab, -1, 0)
  expect text_of(tab, "#solved") == "1 solved"
  tab.click("Next challenge")
  expect tab.is_visible("Challenge 2") and text_of(tab, "#solved") == "1 solved"
}

fn says_beyond(tab: BrowserTab) -> Bool {
  text_of(tab, "#task").contains("The answers lie beyond the map")
}

test "on a phone, she's told that the answers lie beyond the map, and gets to one by taps" {
  set_time_limit(120s)
  tab = visit_link(far_trees, tab: window_for(:finger, 390, 800))
  expect says_beyond(tab) and text_of(tab, "#task").contains("arrow buttons")
  for _ in 0..5 {
    tab.tap("Hint")
    expect says_beyond(tab) and text_of(tab, "#task").contains("arrow buttons")
  }

  press_map(tab, 6, 3, pointer: :finger)
  tab.tap("Step east")
  rest()
  expect text_of(tab, "#position, #in-sight") == "7 east, 3 north | 6 of 6 visible"
  expect text_of(tab, "#task").starts_with("You found a spot")
}

test "with only a mouse, she steps past each edge of the map" {
  set_time_limit(120s)
  tab = visit_link(far_trees)
  (east, north, steps, position, is_answer) = each(
    (-6, -1, "west", "7 west, 1 south", true),
    (6, -2, "east south", "7 east, 3 south", true),
    (1, 10, "north", "1 east, 11 north", true),
    (0, -2, "south", "0 east, 3 south", false),
  )
  press_map(tab, east, north)
  for way in steps.words() { tab.click("Step {way}") }
  rest()
  expect text_of(tab, "#position") == position
  expect text_of(tab, "#task").starts_with("You found a spot") == is_answer
}

test "when one more tree leaves no answer on the map, she's told that as well as its letter" {
  tab = open_map()
  expect not tab.screen().contains("beyond")
  tab.store(:local, "challenge", `{"number":7}`)
  tab.click("Show me")
  rest()
  tab.click("One more tree")
  expect text_of(tab, "#task").starts_with("The new tree is D.") and says_beyond(tab)
  reload_map(tab)
  expect says_beyond(tab) and not text_of(tab, "#task").contains("new tree")
}

// Whether the 13 rows by 13 around this middle have an answer.
fn has_answer(pink: [(Int, Int)], east: Int, north: Int) -> Bool {
  for x in east - 6..=east + 6 {
    for y in north - 6..=north + 6 {
      if pink.all(tree => (tree.0 - x).gcd(tree.1 - y) == 1) { return true }
    }
  }

  false
}

// The first has no answer on its map. The others lose theirs if the map moves a little.
const sparse_patterns: List<List<(Int, Int)>> = [
  far_trees,
  northern_trees,
  [(-4, -2), (-4, 3), (-1, 8), (0, 6), (2, 1), (4, -2), (4, 2), (6, -1), (6, 10)],
  [(-6, 0), (-2, -1), (-2, 0), (-2, 1), (-1, 10), (0, 10), (4, 4), (6, 5)],
  [(-6, 3), (-6, 10), (-5, 6), (-2, 1), (-1, -2), (0, -1), (3, -2), (4, 5), (5, -2)],
]

test "wherever she wanders, with any hints, she's never sent to search a map that has no answer" {
  set_time_limit(3m)
  seed = each(0..sparse_patterns.size)
  pink = sparse_patterns[seed]
  tab = visit_link(pink)

  // No time passes, so she never stops on an answer.
  var rng = random.new(seed), east = 0, north = 0, empty_maps = 0
  var ways = [("w", 0, 1, 13), ("a", -1, 0, 9), ("s", 0, -1, 5), ("d", 1, 0, 9)]
  rng.shuffle(edit ways)
  for (key, across, along, steps) in ways {
    for _ in 0..steps {
      if rng.chance(0.15) and tab.is_enabled("Hint") { tab.click("Hint") }
      words = text_of(tab, "#task")
      shows_one = has_answer(pink, east - east.clamp(-6, 6), 4 + north - north.clamp(-2, 10))
      began_with_one = has_answer(pink, 0, 4)
      sends_her_to_it = words.contains("Pick a spot") or words.contains("Skip the dark squares")
      expect sends_her_to_it == (shows_one and began_with_one)
      expect says_beyond(tab) == not began_with_one
      expect words.contains("Step past its edge") == not (shows_one or began_with_one)
      expect words.contains("No answer is on this part of the map")
        == (began_with_one and not shows_one)
      if not shows_one { empty_maps += 1 }

      tab.press(key)
      (east, north) = (east + across, north + along)
    }

    tab.click("Back to start")
    (east, north) = (0, 0)
  }

  expect empty_maps > 0
}

test "she's told to head back once the map has followed her away from all its answers" {
  tab = visit_link(northern_trees)
  for _ in 0..3 { tab.click("Step south") }
  expect text_of(tab, "#task")
    == "No answer is on this part of the map. Head back toward the start. All 9 pink trees must be visible."
  tab.click("Step north")
  expect text_of(tab, "#task")
    == "Find a spot from which all 9 pink trees are visible. Pick a spot on the map to walk there."
}
