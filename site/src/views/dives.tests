import test_tabs { wait }
import ../helpers { charted, open_orchard, rest, text_of }

with test_tabs

test "the golden ratio's near misses are the Fibonacci fractions" {
  tab = open_orchard()
  tab.click("Golden ratio")
  wait(25s)
  expect charted(tab) == "5/3 8/5 13/8 21/13 34/21 55/34 89/55 144/89 233/144 377/233 610/377"
  expect text_of(tab, "#remark")
    == "610/377 is a near miss, about 0.0000031 above the golden ratio. No avenue ever hits it exactly."
  expect text_of(tab, "#zoom") == "×16,384"
    and tab.attribute("Golden ratio", "aria-pressed") == "false"
}

// In each, the top squared is within 2 of twice the bottom squared.
test "root two's near misses end at 577/408" {
  tab = open_orchard()
  tab.click("Root two")
  wait(25s)
  expect charted(tab) == "7/5 10/7 17/12 41/29 58/41 99/70 239/169 338/239 577/408"
  expect text_of(tab, "#remark")
    == "577/408 is a near miss, about 0.0000021 above root two. No avenue ever hits it exactly."
}

test "pi's near misses end at 355/113, even if she was diving along another direction" {
  tab = open_orchard()
  tab.click("Root two")
  tab.click("Pi")
  expect text_of(tab, "aside [aria-pressed=true]") == "Pi"
  wait(25s)
  expect charted(tab) == "3/1 22/7 355/113"
  expect text_of(tab, "#remark")
    == "355/113 is a near miss, about 0.00000027 above pi. No avenue ever hits it exactly."
  tab.click("Next avenue to the right")
  rest()
  expect text_of(tab, "#zoom") == "×16,384" and text_of(tab, "#remark") == ""
}

test "a dive stops at a second press, or when she walks off" {
  tab = open_orchard()
  tab.click("Pi")
  wait(8s)
  tab.click("Pi")
  zoom = text_of(tab, "#zoom")
  rest()
  expect text_of(tab, "#zoom") == zoom and text_of(tab, "#avenue") == "22/7"

  tab.click("Root two")
  wait(2s)
  tab.press("s")
  rest()
  expect text_of(tab, "#zoom") == "×1.0"
}
