import test_tabs { wait }
import ../helpers { open_orchard, orchard, rest, text_of }

with test_tabs

test "zooming stops at its limits" {
  tab = open_orchard()
  expect tab.is_disabled("Zoom out")
  for _ in 0..15 { tab.press("+") }
  expect text_of(tab, "#zoom") == "×16,384" and tab.is_disabled("Zoom in")
  tab.click("Zoom out")
  expect text_of(tab, "#zoom") == "×8,192"
  tab.click("Zoom all the way out")
  expect text_of(tab, "#zoom") == "×1.0"
  tab.scroll_by(orchard, 0.0, -200.0)
  expect tab.is_enabled("Zoom out")
}

test "she turns slowly until she's stopped" {
  tab = open_orchard()
  tab.click("Turn slowly")
  wait(5s)
  tab.click("Turn slowly")
  rest()
  expect text_of(tab, "#bearing") == "27°"
}
