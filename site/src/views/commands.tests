import test_tabs
import ../helpers { drag_round, open_orchard, rest, text_of }

with test_tabs

test "the arrow keys turn, round past north" {
  tab = open_orchard()
  for _ in 0..6 { tab.press("left") }
  rest()
  expect text_of(tab, "#bearing") == "355°"
  for _ in 0..7 { tab.press("right") }
  rest()
  expect text_of(tab, "#bearing") == "9°"
}

test "the letters step by the compass, and the arrows step the way she faces" {
  tab = open_orchard()
  expect text_of(tab, "#position") == "At the gate"
  for key in ["s", "s", "s", "w", "a", "a", "d"] { tab.press(key) }
  expect text_of(tab, "#position") == "1 west, 2 south"

  drag_round(tab, 0.45)
  drag_round(tab, 0.45)
  tab.press("=")
  for key in ["up", "up", "up", "up", "down"] { tab.press(key) }
  expect text_of(tab, "#position") == "2 east, 2 south" and text_of(tab, "#zoom") == "×1.0"
}

test "a held key walks at her own pace" {
  tab = open_orchard()
  tab.key_down("up")
  for _ in 0..5 { tab.key_repeat("up") }
  expect text_of(tab, "#position") == "0 east, 1 north"
  rest()
  tab.key_repeat("up")
  expect text_of(tab, "#position") == "0 east, 2 north"
}

test "a held key keeps zooming, but doesn't flick a switch" {
  tab = open_orchard()
  for key in ["=", "t"] {
    tab.key_down(key)
    tab.key_repeat(key)
    tab.key_up(key)
  }

  expect text_of(tab, "#zoom") == "×4.0" and tab.attribute("Turn slowly", "aria-pressed") == "true"
}
