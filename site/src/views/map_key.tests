import test_tabs
import ../helpers { open_map, text_of }

with test_tabs

test "the map's key explains each mark, the ring included" {
  tab = open_map()
  expect text_of(tab, "figcaption span") == "You | Visible | Hidden | Hides a pink tree | ↑ North"
}
