import random
import test_tabs { BrowserTab }
import ../helpers {
  click_and_rest, open_map, press_map, reload_map, rest, text_of, visit_link, window_for,
}
import ../rules/samples { far_trees, northern_trees }

with test_tabs

fn says_beyond(tab: BrowserTab) -> Bool {
  text_of(tab, "#task").contains("The answers lie beyond the map")
}

test "on a phone, she's told that the answers lie beyond the map, and gets to one by taps" {
  set_time_limit(120s)
  tab = visit_link(far_trees, tab: window_for(:finger, 390, 800))
  expect says_beyond(tab) and text_of(tab, "#task").contains("arrow buttons")
  for _ in 0..5 {
    tab.tap("Hint")
    expect says_beyond(tab) and text_of(tab, "#task").contains("arrow buttons")
  }

  press_map(tab, 6, 3, pointer: :finger)
  tab.tap("Step east")
  rest()
  expect text_of(tab, "#position, #in-sight") == "7 east, 3 north | 6 of 6 visible"
  expect text_of(tab, "#task").starts_with("You found a spot")
}

test "when one more tree leaves no answer on the map, she's told that as well as its letter" {
  tab = open_map()
  expect not tab.screen().contains("beyond")
  tab.store(:local, "challenge", `{"number":7}`)
  tab.click("Show me")
  rest()
  tab.click("One more tree")
  expect text_of(tab, "#task").starts_with("The new tree is D.") and says_beyond(tab)
  reload_map(tab)
  expect says_beyond(tab) and not text_of(tab, "#task").contains("new tree")
}

// Whether the 13 rows by 13 around this middle have an answer.
fn has_answer(pink: [(Int, Int)], east: Int, north: Int) -> Bool {
  for x in east - 6..=east + 6 {
    for y in north - 6..=north + 6 {
      if pink.all(tree => (tree.0 - x).gcd(tree.1 - y) == 1) { return true }
    }
  }

  false
}

// The first has no answer on its map. The others lose theirs if the map moves a little.
const sparse_patterns: List<List<(Int, Int)>> = [
  far_trees,
  northern_trees,
  [(-4, -2), (-4, 3), (-1, 8), (0, 6), (2, 1), (4, -2), (4, 2), (6, -1), (6, 10)],
  [(-6, 0), (-2, -1), (-2, 0), (-2, 1), (-1, 10), (0, 10), (4, 4), (6, 5)],
  [(-6, 3), (-6, 10), (-5, 6), (-2, 1), (-1, -2), (0, -1), (3, -2), (4, 5), (5, -2)],
]

test "wherever she wanders, with any hints, she's never sent to search a map that has no answer" {
  set_time_limit(3m)
  seed = each(0..sparse_patterns.size)
  pink = sparse_patterns[seed]
  tab = visit_link(pink, tab: window_for(:mouse, 1280, 720))

  // No time passes, so she never stops on an answer.
  var rng = random.new(seed), east = 0, north = 0, empty_maps = 0
  var ways = [("w", 0, 1, 13), ("a", -1, 0, 9), ("s", 0, -1, 5), ("d", 1, 0, 9)]
  rng.shuffle(edit ways)
  for (key, across, along, steps) in ways {
    for _ in 0..steps {
      if rng.chance(0.15) and tab.is_enabled("Hint") { tab.click("Hint") }
      words = text_of(tab, "#task")
      shows_one = has_answer(pink, east - east.clamp(-6, 6), 4 + north - north.clamp(-2, 10))
      began_with_one = has_answer(pink, 0, 4)
      sends_her_to_it = words.contains("Pick a spot") or words.contains("Skip the dark squares")
      expect sends_her_to_it == (shows_one and began_with_one)
      expect says_beyond(tab) == not began_with_one
      expect words.contains("Step past its edge") == not (shows_one or began_with_one)
      expect words.contains("No answer is on this part of the map")
        == (began_with_one and not shows_one)
      if not shows_one { empty_maps += 1 }

      tab.press(key)
      (east, north) = (east + across, north + along)
    }

    tab.click("Back to start")
    (east, north) = (0, 0)
  }

  expect empty_maps > 0
}

test "she's told to head back once the map has followed her away from all its answers" {
  tab = visit_link(northern_trees, tab: window_for(:mouse, 1280, 720))
  for _ in 0..3 { tab.click("Step south") }
  expect text_of(tab, "#task")
    == "No answer is on this part of the map. Head back toward the start. All 9 pink trees must be visible."
  tab.click("Step north")
  expect text_of(tab, "#task")
    == "Find a spot from which all 9 pink trees are visible. Pick a spot on the map to walk there."
}

test "she's told when the answers are beyond the map, but the part that she sees has one" {
  set_time_limit(120s)
  tab = open_map(tab: window_for(:mouse, 1280, 720))
  tab.store(:local, "challenge", `{"number":4}`)
  for _ in 0..3 { click_and_rest(tab, ["Show me", "One more tree"]) }
  expect text_of(tab, "#position") == "3 west, 4 south"
  expect text_of(tab, "#task")
    == "The new tree is B. The answers lie beyond the map that you began on. This part has one. "
      + "All 9 pink trees must be visible."
}

test "in the narrowest panel, Next challenge stays where it was when one more tree is offered" {
  tab = open_map()
  tab.resize(900, 700)
  tab.click("Show me")
  before = tab.bounding_box("Next challenge")
  rest()
  expect tab.is_visible("One more tree") and tab.bounding_box("Next challenge") == before
}
