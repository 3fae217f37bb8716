import test_tabs { css, wait }
import ../helpers {
  map_color, open_map, open_planting, orchard, plant, press_map, rest, text_of, window_for, x_of,
}

with test_tabs

test "her trees are pink on the map and in the orchard, until she picks them again" {
  tab = open_planting()
  crown = (x_of(tab, 0.32), 290.0)
  plant(tab, [(1, 2), (0, 2)])
  pink = tab.color_at(orchard, crown.0, crown.1)
  expect pink.r > pink.g + 60 and text_of(tab, ".sign-pink") == "B"
  expect map_color(tab, 0, 2, nudge: 8.0).r > 180 and map_color(tab, 0, 2, nudge: 8.0).g < 80

  plant(tab, [(1, 2), (0, 2)])
  white = tab.color_at(orchard, crown.0, crown.1)
  expect white.r < white.g + 40 and map_color(tab, 0, 2).g > 240
}

test "she can plant by the keyboard alone, and doesn't walk" {
  tab = open_planting()
  for key in ["up", "up", "enter", "d", "space", "w", "enter", "enter"] { tab.press(key) }
  expect tab.texts(css("li"))
    == ["A 0 east, 2 north Hidden: factor of 2", "B 1 east, 2 north Visible"]
  expect text_of(tab, "#cursor") == "1 east, 3 north: white"
  tab.key_down("enter")
  tab.key_repeat("enter")
  expect text_of(tab, "#cursor") == "1 east, 3 north: pink"
  tab.key_up("enter")

  for key in List.filled(8, "left") + List.filled(8, "down") { tab.press(key) }
  expect text_of(tab, "#cursor") == "6 west, 2 south: white"
  tab.click("Next avenue to the left")
  rest()
  expect tab.is_disabled("Walk down it") and text_of(tab, "#position") == "At the gate"
}

test "while she plants there are no arrow buttons, and each press of a double click counts" {
  tab = open_map(tab: window_for(:mouse, 1280, 720))
  expect tab.count(css(".steps button")) == 4
  tab.click("Plant your own")
  expect tab.count(css(".steps button")) == 0
  press_map(tab, 2, 3)
  expect text_of(tab, "#cursor") == "2 east, 3 north: pink" and tab.count(css("li")) == 1
  wait(150ms)
  press_map(tab, 2, 3)
  expect text_of(tab, "#cursor") == "2 east, 3 north: white" and tab.count(css("li")) == 0

  tab.click("Cancel")
  tab.double_click("Step east")
  rest()
  expect text_of(tab, "#position, #solved") == "2 east, 0 north | 1 solved"
}
