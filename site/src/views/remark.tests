import test_tabs
import ../helpers { open_orchard, rest, text_of }

with test_tabs

test "zoomed far into a wide avenue, she's told why there's only one tree" {
  set_time_limit(120s)
  tab = open_orchard()
  (bud, doublings) = each(("Find 0/1", 6), ("Find 1/0", 6), ("Find 1/1", 7))
  tab.click(bud)
  for _ in 0..doublings { tab.press("+") }
  rest()
  expect text_of(tab, "#remark") == ""

  for more in [1, 7] {
    for _ in 0..more { tab.press("+") }
    rest()
    expect text_of(tab, "#remark").starts_with("Why just one tree? It hides the rest of its line")
  }

  tab.press("0")
  rest()
  expect text_of(tab, "#remark") == ""
}
