import test_tabs { BrowserTab, css, open_tab, wait }
import ../helpers { open_map, pick_on_map, reload_map, rest, set_own, text_of, visit_link }
import ../rules/samples { three_trees }

with test_tabs

test "the link has the trees in letter order, and gives a friend the same challenge" {
  tab = open_map()
  expect not tab.is_visible("Copy link")
  pick_on_map(tab, 3, 0)
  set_own(tab, three_trees)
  listed = tab.texts(css("li"))
  tab.press("s")
  tab.click("Copy link")
  (site, query) = (tab.copied() else "").cut('?')
  expect site.starts_with("http") and site.ends_with("/") and query == "trees=0,2,0,3,1,2"
  expect tab.value("Copied. Send it to a friend.") == tab.copied()
  tab.press("s")
  expect text_of(tab, "#position") == "3 east, 2 south"

  friend = open_tab("/?{query else ""}", browser: "friend")
  expect friend.texts(css("li")) == listed and text_of(friend, "#position") == "At the gate"
}

test "a link sets its trees from where she stands, just once" {
  tab = open_map()
  tab.press("w")
  visit_link([(1, 2), (0, 3), (0, 2)], tab: tab)
  expect tab.texts(css("li")) == [
    "A 0 east, 2 north Hidden: factor of 2",
    "B 0 east, 3 north Hidden: factor of 3",
    "C 1 east, 2 north Visible",
  ]

  pick_on_map(tab, 1, 1)
  solved = text_of(tab, "#position, #task, li")
  expect solved.starts_with("1 east, 2 north | You found a spot")
  reload_map(tab)
  expect text_of(tab, "#position, #task, li") == solved

  tab.click("Back to challenge 1")
  rest()
  reload_map(tab)
  expect text_of(tab, "#position, h2, #solved") == "0 east, 1 north | Challenge 1 | 0 solved"
}

test "a link replaces her own challenge, and she still goes back to where she left the numbered" {
  tab = open_map()
  set_own(tab, three_trees)
  tab.click("Hint")
  pick_on_map(tab, -1, -1)
  tab.visit("/?from=ada&trees=2%2C2,0,2,4,2#top")
  expect text_of(tab, "#position, #in-sight") == "1 west, 1 south | 0 of 3 visible"
  expect text_of(tab, "#task").starts_with("Find a spot")
  tab.click("Back to challenge 1")
  expect text_of(tab, "#position") == "At the gate"
}

test "opening a link on an answer to the numbered challenge doesn't solve it" {
  tab = open_map()
  tab.store(:local, "spot", `{"east":-1,"north":0}`)
  visit_link(three_trees, tab: tab)
  rest()
  expect text_of(tab, "#position, h2, #solved") == "1 west, 0 north | Your challenge | 0 solved"
}

fn all_saved(tab: BrowserTab) -> List<(Text, Text?)> {
  tab.stored_keys(:local).sorted().map(key => (key, tab.stored(:local, key)))
}

test "a link that can't be set says why, and changes nothing" {
  set_time_limit(120s)
  tab = open_map()
  tab.press("s")
  if each(false, true) { set_own(tab, three_trees) }
  tab.click("Next avenue to the right")
  rest()
  before = (all_saved(tab), text_of(tab, "#position, aside"))

  for (trees, why) in [
    (
      "0,2,0,3,1,2,1,3",
      "No spot anywhere sees them all: some tree's offsets always share a factor of 2.",
    ),
    ("0,2,0,3,1", "It ends with half a pair of numbers."),
    ("0,2,0,3,1,2,0,2", "It lists a tree twice."),
    ("0,2,0,3,7,2", "A pink tree can't stand off the map."),
    ("0,0,0,3,1,2", "A pink tree can't stand on the start."),
    ("almond", "Its trees aren't a list of row numbers."),
    ("%E0%A4%A", "Its trees aren't a list of row numbers."),
    ("", "Its trees aren't a list of row numbers."),
    (List.filled_by(13, i => "{i - 6},4").join(","), "There can't be more than 12 pink trees."),
  ] {
    tab.visit("/?trees={trees}")
    wait(10s)
    expect tab.is_visible("That link's challenge can't be set. {why}")
    tab.click("Map and challenge")
    expect (all_saved(tab), text_of(tab, "#position, aside")) == before
  }
}
