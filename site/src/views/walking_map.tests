import test_tabs { BrowserTab }
import ../helpers { map_color, open_map, pick_on_map, rest, text_of }

with test_tabs

// One row of the map, with o for a visible tree and . for a hidden one.
fn map_row(tab: BrowserTab, north: Int) -> Text {
  var row = ""
  for east in -6..=6 {
    row.add(if map_color(tab, east, north).r > 200 { "o" } else { "." })
  }

  row
}

test "the map shows which trees are hidden from wherever she walks" {
  tab = open_map()
  expect map_row(tab, 10) == "...o.o.o.o..."
  pick_on_map(tab, 2, 1)
  expect text_of(tab, "#position") == "2 east, 1 north"
  expect map_row(tab, 10) == "oo.oo.oo.oo.o"
}

test "the map is right on every side of her" {
  tab = open_map()

  // The three sight lines are clear from here, so they cross no tree.
  pick_on_map(tab, -2, 2)
  var wrong = List<(Int, Int)>()
  for east in -6..=6 {
    for north in -2..=10 {
      if [(-2, 2), (-3, 3), (4, 7), (5, 7)].has((east, north)) { continue }
      is_white = map_color(tab, east, north).r > 200
      if is_white != ((east + 2).gcd(north - 2) == 1) { wrong.push((east, north)) }
    }
  }

  expect wrong == []
}

test "the map follows her when she walks off its edge" {
  tab = open_map()
  for _ in 0..8 { tab.press("d") }
  rest()
  pick_on_map(tab, 0, 0)
  expect text_of(tab, "#position") == "2 east, 0 north"

  for _ in 0..5 { tab.press("s") }
  rest()
  pick_on_map(tab, 0, 0)
  expect text_of(tab, "#position") == "0 east, 3 south"
}

test "a challenge's tree is filled with pink only while it's visible" {
  tab = open_map()
  expect map_color(tab, -3, 3, nudge: 8.0).r < 80 and map_color(tab, 4, 7, nudge: 8.0).r > 180
  pick_on_map(tab, -2, 1)
  expect map_color(tab, -3, 3, nudge: 8.0).r > 180 and map_color(tab, 4, 7, nudge: 8.0).r < 80
}

test "the map rings the tree that's in the way, and lights the way she faces" {
  tab = open_map()

  // A is at (-3, 3), behind (-1, 1).
  ring = map_color(tab, -1, 1, nudge: 6.0)
  expect ring.r > ring.g + 50 and map_color(tab, -2, 2, nudge: 6.0).r < 100
  expect map_color(tab, 0, 2, nudge: 9.0).r > 110 and map_color(tab, 2, 0, nudge: 9.0).r < 90
}
