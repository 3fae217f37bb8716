import test_tabs { css }
import ../helpers { open_map, pick_on_map, rest, text_of }

with test_tabs

test "the list says where each tree is, and why it's hidden" {
  tab = open_map()
  expect tab.texts(css("li")) == [
    "A 3 west, 3 north Hidden: factor of 3",
    "B 4 east, 7 north Visible",
    "C 5 east, 7 north Visible",
  ]
  expect text_of(tab, "#in-sight") == "2 of 3 visible" and text_of(tab, "li .seen b") == "B | C"

  pick_on_map(tab, 5, 7)
  expect tab.texts(css("li")) == [
    "A 8 west, 4 south Hidden: factor of 4",
    "B 1 west, 0 north Visible",
    "C 0 east, 0 north You're in its place",
  ]
  expect text_of(tab, "#in-sight") == "1 of 3 visible" and text_of(tab, "#solved") == "0 solved"

  tab.click(css("li:first-child button"))
  rest()
  expect text_of(tab, "#avenue") == "2/1" and text_of(tab, "#bearing") == "243°"
  tab.click("Back to start")
  expect text_of(tab, "#position") == "At the gate"
}
