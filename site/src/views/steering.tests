import test_tabs { css }
import ../helpers { open_map, rest, text_of, window_for }

with test_tabs

test "on the map, the arrows step by the compass and don't turn her" {
  tab = open_map()
  for key in ["right", "right", "right", "left", "down", "down", "up"] {
    tab.press_in(css("#map"), key)
  }

  rest()
  expect text_of(tab, "#position") == "2 east, 1 south" and text_of(tab, "#bearing") == "7°"
}

test "on the map, an arrow with Alt, Ctrl or Meta neither steps nor turns" {
  tab = open_map(tab: window_for(:mouse, 1280, 720))
  for held in ["alt", "ctrl", "meta"] { tab.press_in(css("#map"), "{held}+up") }
  rest()
  expect text_of(tab, "#bearing, #position") == "7° | At the gate"
  tab.press("up")
  expect text_of(tab, "#position") == "0 east, 1 north"
}
