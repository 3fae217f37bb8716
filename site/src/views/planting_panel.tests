import test_tabs { BrowserTab, css }
import ../helpers { is_marked, open_map, open_planting, plant, text_of, window_for }

with test_tabs

fn verdict_on(tab: BrowserTab) -> Text { text_of(tab, "#verdict") }

test "each change gets a verdict, and four trees of different kinds are marked" {
  tab = open_planting()
  expect tab.count(css("li")) == 0 and text_of(tab, ".sign-pink") == ""
  plant(tab, [(0, 2), (1, 2)])
  expect verdict_on(tab).starts_with("Too few trees") and tab.is_disabled("Set it")
  plant(tab, [(0, 3)])
  expect verdict_on(tab) == "18 answers on the map." and not is_marked(tab, 0, 3)
  expect tab.is_enabled("Set it")

  plant(tab, [(1, 3)])
  expect tab.is_disabled("Set it")
  expect verdict_on(tab)
    == "No spot anywhere sees them all: some tree's offsets always share a factor of 2."
  expect text_of(tab, "#why")
    .starts_with("A, B, C and D are marked in gold. A tree is an even or odd")
  expect [(0, 2), (0, 3), (1, 2), (1, 3)].all(((east, north)) => is_marked(tab, east, north))

  // This one is of the same kind as (0, 2), so it isn't to blame.
  plant(tab, [(0, 4)])
  expect text_of(tab, "#why").starts_with("A, B, D and E are") and not is_marked(tab, 0, 4)
  plant(tab, [(0, 4), (1, 3)])
  expect verdict_on(tab) == "18 answers on the map." and not is_marked(tab, 0, 3)
  expect text_of(tab, "#position") == "At the gate"
}

test "nine trees can spoil every spot by a factor of 3" {
  tab = open_planting()
  nine = List.filled_by(9, i => (i % 3 * 2 - 2, i / 3 * 2 + 2))
  plant(tab, nine)
  expect verdict_on(tab).starts_with("No spot anywhere")
    and verdict_on(tab).ends_with("factor of 3.")
  expect text_of(tab, "#why").starts_with("A, B, C, D, E, F, G, H and I are marked in gold. Count")
  expect nine.all(((east, north)) => is_marked(tab, east, north))
  plant(tab, [(2, 6)])
  expect verdict_on(tab) == "9 answers on the map."
}

test "the start may see them all, picking it plants nothing, and canceling changes nothing" {
  tab = open_map()
  tab.click("Hint")
  before = text_of(tab, "aside")
  tab.click("Plant your own")
  plant(tab, [(0, 1), (1, 1), (1, 2), (0, 0)])
  expect verdict_on(tab) == "The start already sees them all." and tab.count(css("li")) == 3
  expect tab.is_visible("A pink tree can't stand on the start.") and tab.is_disabled("Set it")
  tab.click("Cancel")
  expect text_of(tab, "aside") == before
}

test "twelve trees are lettered A to L, and a thirteenth is refused" {
  tab = open_planting()
  plant(tab, List.filled_by(13, i => (6 - i, 10)))
  expect text_of(tab, "li b") == "A | B | C | D | E | F | G | H | I | J | K | L"
  expect tab.texts(css("li")).first() == "A 5 west, 10 north Hidden: factor of 5"
  expect tab.is_visible("There can't be more than 12 pink trees.")
}

test "a lone answer is counted in the singular" {
  tab = open_map(tab: window_for(:mouse, 1280, 720))
  tab.click("Plant your own")
  plant(tab, [(-4, 4), (-3, 7), (-2, 5), (0, 8), (0, 9), (4, 6), (4, 7), (5, 9)])
  expect verdict_on(tab) == "1 answer on the map."
}
