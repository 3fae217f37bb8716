import json
import test_tabs { wait }
import ../helpers { open_orchard, rest, text_of }

with test_tabs

test "the golden ratio's near misses are the Fibonacci fractions" {
  tab = open_orchard()
  tab.click("Golden ratio")
  wait(25s)
  saved = json.parse(tab.stored(:local, "notebook") else "")
  names =
    saved.at("avenues").items().map(name => "{name.at("across").int()}/{name.at("along").int()}")
  expect names.join(" ") == "5/3 8/5 13/8 21/13 34/21 55/34 89/55 144/89 233/144 377/233 610/377"
  expect text_of(tab, "#zoom") == "×16,384"
    and tab.attribute("Golden ratio", "aria-pressed") == "false"
}

test "a dive stops at a second press, or when she walks off" {
  tab = open_orchard()
  tab.click("Pi")
  wait(8s)
  tab.click("Pi")
  zoom = text_of(tab, "#zoom")
  rest()
  expect text_of(tab, "#zoom") == zoom and text_of(tab, "#avenue") == "22/7"

  tab.click("Root two")
  wait(2s)
  tab.press("s")
  rest()
  expect text_of(tab, "#zoom") == "×1.0"
}
