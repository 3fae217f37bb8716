import test_tabs { BrowserTab, css, wait }
import ./helpers { charted, open_orchard, orchard, rest, text_of, visit_link, window_for }
import ./rules/samples { three_trees }

with test_tabs

// README.md takes a newcomer through these steps.
test "a new visitor finds her first avenue, and walks down it to solve the first challenge" {
  tab = open_orchard(tab: window_for(:mouse, 1280, 720))
  expect text_of(tab, "#position, #bearing, h2") == "7° | At the gate | No avenues yet"
  tab.click("Find 1/0")
  rest()
  expect text_of(tab, "#bearing, #avenue, .caption strong, h2")
    == "90° | 1/0 | Straight across the rows | 1 avenue found"

  tab.click("Walk down it")
  wait(2s)
  expect tab.is_visible("Challenge 1 solved: every pink tree is visible from here.")
  rest()
  expect text_of(tab, "#position, #avenue") == "1 east, 0 north | 4/7" and charted(tab) == "1/0 4/7"
  expect tab.is_visible("2 avenues found")
  tab.click("Map and challenge")
  expect text_of(tab, "h2, #solved, #in-sight") == "Challenge 1 | 1 solved | 3 of 3 visible"
  expect tab.is_visible("Next challenge") and tab.is_visible("One more tree")
}

test "the page fits a phone" {
  tab = open_orchard()
  tab.resize(360, 740, pixel_ratio: 3.0)
  tab.click("Find 8/5")
  rest()
  tab.click("Walk down it")
  for panel in ["Map and challenge", "Your avenues"] {
    tab.click(panel)
    expect not tab.overflows_horizontally(css("html, aside, .caption, .toolbar"))
  }
}

// This is a window of 1280 by 1024, with the browser zoomed to 400%.
test "the orchard is still there in a narrow window that's wider than it's tall" {
  tab = open_orchard()
  tab.resize(320, 256)
  expect tab.bounding_box(css("aside")).y > 0.0 and tab.bounding_box(orchard).width >= 300.0
}

test "in any window from 320 pixels wide, the orchard has room, and its controls stay on it" {
  set_time_limit(3m)
  tab = open_orchard()
  tab.click("Find 8/5")
  rest()
  tab.click("Walk down it")
  rest()

  var cramped = List<(Int, Int)>()
  for width in [320, 480, 568, 639, 640, 833, 1280] {
    for height in [200, 320, 568, 900] {
      tab.resize(width, height)
      if not has_room(tab) { cramped.push((width, height)) }
    }
  }

  expect cramped == []
}

fn has_room(tab: BrowserTab) -> Bool {
  if tab.overflows_horizontally(css("html, aside, .caption, .toolbar")) { return false }
  [stage, toolbar, caption, panel] =
    tab.bounding_boxes(css(".stage, .toolbar, .caption, aside")) else return false
  horizon = stage.y + 0.53 * stage.height
  stage.width >= 300.0
    and not stage.overlaps(panel)
    and toolbar.y + toolbar.height < horizon < caption.y
}

test "random use never breaks the page" {
  set_time_limit(3m)
  open_orchard().run_random_steps(60)
}

test "random use never breaks the page while she plays or plants her own" {
  set_time_limit(3m)
  tab = visit_link(three_trees)
  if each(false, true) { tab.click("Plant your own") }
  tab.run_random_steps(40)
}
