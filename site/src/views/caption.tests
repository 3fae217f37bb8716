import test_tabs { css, wait }
import ../helpers {
  click_and_rest, close_first_challenge, drag_round, open_orchard, orchard, rest, text_of, x_of,
}

with test_tabs

test "an avenue lights up and is named when she turns to it" {
  tab = open_orchard()
  expect tab.is_visible("Drag to turn, slowly.")
  unlit = tab.color_at(orchard, x_of(tab, 0.0), 485.0)

  drag_round(tab, 0.25)
  expect text_of(tab, ".caption .words")
    == "2/5 2 rows across for every 5 along Looking north-east · on your chart"
  expect tab.color_at(orchard, x_of(tab, 0.0), 485.0).r > unlit.r + 50

  drag_round(tab, -0.27)
  expect tab.is_visible("Between avenues")
}

test "the arrows go from one avenue to the next, in order" {
  tab = open_orchard()
  var names = List<Text>()
  for side in ["right", "right", "left", "left", "left"] {
    tab.click("Next avenue to the {side}")
    rest()
    names.push(text_of(tab, "#avenue"))
  }

  expect names == ["1/5", "1/4", "1/5", "0/1", "1/5"]
  expect text_of(tab, ".caption small") == "Looking north-west · on your chart"
  expect tab.stored(:local, "notebook")
    == `{"avenues":[{"across":1,"along":5},{"across":1,"along":4},{"across":0,"along":1}]}`
}

test "avenues that only flash past aren't charted" {
  tab = open_orchard()
  tab.press("t")
  wait(5s)
  tab.press("t")
  rest()
  expect tab.stored(:local, "notebook") == `{"avenues":[{"across":1,"along":2}]}`
}

test "looking behind a tree shows the ones that it hides" {
  tab = open_orchard()
  drag_round(tab, 0.25)
  tab.click("Look behind it")
  rest()
  expect text_of(tab, ".caption small")
    == "The tree at (2, 5) hides (4, 10), (6, 15) and so on forever"

  // The second tree's trunk is dark against the lit lane, until she stands straight again.
  expect tab.color_at(orchard, x_of(tab, -0.1), 495.0).g < 110
  tab.click("Look behind it")
  rest()
  expect tab.color_at(orchard, x_of(tab, -0.1), 495.0).g > 170
}

test "walking down an avenue goes to its first tree, and a second click goes on to the next" {
  tab = open_orchard()
  drag_round(tab, -0.5)
  tab.click("Walk down it")
  expect text_of(tab, "#position") == "2 west, 5 north" and tab.is_disabled("Look behind it")
  tab.click("Walk down it")
  rest()
  expect text_of(tab, "#position") == "4 west, 10 north" and tab.is_enabled("Look behind it")
}

test "a narrow avenue stays open while she walks down it" {
  tab = open_orchard()
  close_first_challenge(tab)
  tab.click("Find 3/8")
  rest()
  tab.click("Walk down it")
  rest()
  expect text_of(tab, "#position") == "3 east, 8 north" and text_of(tab, "#avenue") == "3/8"
}

// A bud zooms until its avenue is 3 deep, so two steps back out leave it exactly 6 deep.
test "the arrows come back to an avenue that's only just open" {
  tab = open_orchard()
  click_and_rest(tab, [
    "Find 3/8",
    "Zoom out",
    "Zoom out",
    "Next avenue to the right",
    "Next avenue to the left",
  ])

  expect text_of(tab, ".caption strong") == "3 rows across for every 8 along"
}

test "at 390 by 800, the caption doesn't cover the nearest tree's sign, wherever it is in the view" {
  set_time_limit(120s)
  tab = open_orchard()
  tab.resize(390, 800)
  tab.click("Next avenue to the left")
  for key in ["+", "0"] + List.filled(4, "right") {
    for _ in 0..4 { tab.press(key) }
    rest()
    sign = tab.bounding_box("Face 0/1 north")
    expect sign.y + sign.height <= tab.bounding_box(css(".caption")).y
  }
}
