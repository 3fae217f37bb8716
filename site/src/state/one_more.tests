import test_tabs { BrowserTab, becomes_true, css }
import ../helpers {
  click_and_rest, map_green, open_map, pick_on_map, reload_map, rest, state_of, text_of, visit_link,
}
import ../rules/samples { three_trees }

with test_tabs

fn linked_trees(tab: BrowserTab) -> Text {
  tab.click("Copy link")
  (tab.copied() else "").cut_text("?trees=").1 else ""
}

test "one more tree spoils her spot, lasts through a reload, and leaves challenge 1 solved once" {
  set_time_limit(120s)
  tab = open_map()
  expect not tab.is_visible("One more tree")
  tab.press("d")
  rest()
  click_and_rest(tab, ["One more tree"])
  expect state_of(tab) == "1 east, 0 north | Your challenge | 1 solved | 3 of 4 visible"
  expect text_of(tab, "#task")
    == "The new tree is B. Find a spot from which all 4 pink trees are visible."
  expect text_of(tab, "#bearing") == "180°" and tab.is_focused(css("#map"))
  listed = tab.texts(css("li"))
  expect listed[1] == "B 0 east, 2 south Hidden: factor of 2"
  expect linked_trees(tab) == "-3,3,1,-2,4,7,5,7" and not tab.is_visible("One more tree")

  reload_map(tab)
  rest()
  expect state_of(tab) == "1 east, 0 north | Your challenge | 1 solved | 3 of 4 visible"
  expect tab.texts(css("li")) == listed and text_of(tab, "#task").starts_with("Find a spot")
  pick_on_map(tab, 0, -2)
  expect state_of(tab) == "0 east, 2 south | Your challenge | 1 solved | 4 of 4 visible"
  expect text_of(tab, "#task").starts_with("You found a spot")
  click_and_rest(tab, ["Back to challenge 1"])
  expect state_of(tab) == "1 east, 0 north | Challenge 1 | 1 solved | 3 of 3 visible"
  expect text_of(tab, "#task").starts_with("You found a spot") and tab.is_visible("Next challenge")
}

test "after a hint and being shown, it has no hints, counts nothing, and keeps its start" {
  tab = open_map()
  click_and_rest(tab, ["Hint", "Show me", "One more tree"])
  expect state_of(tab) == "1 west, 0 north | Your challenge | 0 solved | 3 of 4 visible"
  expect linked_trees(tab) == "-3,3,-1,-2,4,7,5,7"

  // The first hint darkens (1, 1).
  expect map_green(tab, 1, 1) > 110 and text_of(tab, "#task").starts_with("The new tree is B.")
  tab.click("Hint")
  expect map_green(tab, 1, 1) < 110 and text_of(tab, "#task").ends_with("a factor of 2.")
  tab.click("Back to start")
  expect text_of(tab, "#position") == "At the gate"
}

test "the new tree stays within the limits" {
  tab = open_map()
  pick_on_map(tab, -6, -2)
  tab.click("One more tree")
  expect linked_trees(tab) == "-4,-2,-3,3,4,7,5,7"
}

test "it passes over the start, and the trees are lettered afresh" {
  tab = visit_link([(0, 3), (1, 3), (3, 3)])
  pick_on_map(tab, 0, 2)
  tab.click("One more tree")
  expect linked_trees(tab) == "-2,2,0,3,1,3,3,3"
  expect text_of(tab, "#task").starts_with("The new tree is A.")
}

test "she can ask again and again" {
  tab = visit_link([(0, 2), (2, 2), (4, 2)])
  click_and_rest(tab, ["Show me", "One more tree"])
  expect text_of(tab, "#position") == "1 west, 0 north" and linked_trees(tab) == "-1,-2,0,2,2,2,4,2"
  click_and_rest(tab, ["Show me", "One more tree"])
  expect text_of(tab, "#position") == "0 east, 1 north"
  expect linked_trees(tab) == "-1,-2,0,-1,0,2,2,2,4,2"
  click_and_rest(tab, ["Back to challenge 1"])
  expect state_of(tab) == "At the gate | Challenge 1 | 0 solved | 2 of 3 visible"
}

test "it's offered only while she stands on an answer" {
  tab = open_map()
  tab.press("d")
  rest()
  tab.press("a")
  rest()
  expect not tab.is_visible("One more tree")
  tab.press("d")
  expect not tab.is_visible("One more tree")
  rest()
  expect tab.is_visible("One more tree")
}

test "it isn't offered with 12 trees" {
  tab = visit_link([
    (-6, 5), (-6, 6), (-5, 10), (-4, 1), (-2, 0), (-2, 6), (0, 8), (0, 10), (1, 4), (2, -1), (2, 4),
    (2, 6),
  ])
  click_and_rest(tab, ["Show me"])
  expect text_of(tab, "#in-sight") == "12 of 12 visible" and not tab.is_visible("One more tree")
}

test "it isn't offered if the start is within 100 rows of the orchard's edge" {
  tab = open_map()
  (east, has_room) = each((999_999_900, true), (999_999_901, false))
  near_edge = "\{\"east\":{east},\"north\":0}"
  tab.store(:local, "challenge", "\{\"start\":{near_edge}}")
  tab.store(:local, "spot", near_edge)
  reload_map(tab)
  click_and_rest(tab, ["Show me"])
  expect text_of(tab, "#in-sight") == "3 of 3 visible"
  expect tab.is_visible("One more tree") == has_room
}

test "a tree that would leave no answer is passed over, so the challenge comes back after a reload" {
  tab = visit_link(three_trees)
  click_and_rest(tab, ["Show me", "One more tree"])
  reload_map(tab)
  expect state_of(tab) == "1 west, 1 south | Your challenge | 0 solved | 3 of 4 visible"
  expect linked_trees(tab) == "-4,-1,0,2,0,3,1,2"
}

test "asking ends her turn past the pink trees" {
  tab = open_map()
  tab.press("d")
  expect becomes_true(5s, () => tab.is_visible("One more tree"))
  click_and_rest(tab, ["One more tree"])
  expect text_of(tab, "#bearing") == "180°"
}

test "a double click adds one tree, and presses nothing that takes the button's place" {
  set_time_limit(120s)
  tab = open_map()
  if each(false, true) { visit_link([(-3, 3), (4, 7), (5, 7)], tab: tab) }
  tab.press("d")
  rest()
  width = tab.bounding_box("One more tree").width
  tab.point_at("One more tree", each(0.1, 0.9) * width, 10.0)
  tab.double_click("One more tree")
  rest()
  expect text_of(tab, "#position, #in-sight") == "1 east, 0 north | 3 of 4 visible"
  expect text_of(tab, "#task").starts_with("The new tree is B.")
}

test "two tabs on two answers get the same harder challenge, and count the first once" {
  (first, second) = (open_map(), open_map())
  first.press("d")
  second.press("a")
  rest()
  click_and_rest(second, ["One more tree"])
  expect state_of(first) == "1 east, 0 north | Your challenge | 1 solved | 3 of 4 visible"
  expect not first.is_visible("One more tree") and linked_trees(first) == "-3,3,-1,-2,4,7,5,7"
  click_and_rest(first, ["Back to challenge 1"])
  expect state_of(first) == "1 west, 0 north | Challenge 1 | 1 solved | 3 of 3 visible"
}

test "a tab that slept through another's progress doesn't save over it by asking" {
  tab = open_map()
  tab.press("d")
  rest()
  tab.store(:local, "challenge", `{"number":6,"solved_before":5}`, is_heard: false)
  click_and_rest(tab, ["One more tree"])
  reload_map(tab)
  expect text_of(tab, "#solved") == "5 solved" and tab.is_visible("Back to challenge 6")
}

test "she can have one more tree when the browser won't save anything" {
  tab = open_map()
  tab.set_storage_full(true)
  tab.press("d")
  rest()
  click_and_rest(tab, ["One more tree"])
  expect state_of(tab) == "1 east, 0 north | Your challenge | 1 solved | 3 of 4 visible"
}
