import test_tabs { BoundingBox, BrowserTab, css, wait }
import ../helpers {
  Pointer, open_map, plant, press_at, press_map, rest, text_of, visit_link, window_for,
}
import ../rules/samples { far_trees, northern_trees }

with test_tabs

data Layout {
  said: Text,
  is_too_wide: Bool,
  // These are on the screen.
  scene: BoundingBox,
  panel: BoundingBox,
  title: BoundingBox,
  // These are measured down from the panel's title, so scrolling doesn't change them.
  heading: BoundingBox,
  words: BoundingBox,
  map: BoundingBox,
  legend: BoundingBox,
}

fn layout_of(tab: BrowserTab) -> Layout {
  parts = "#orchard, aside, aside > header, hgroup, #task, #verdict, #map, figcaption"
  boxes = tab.bounding_boxes(css(parts))
  [scene, panel, title, ..] = boxes else panic("the page is open")
  [heading, words, map, legend] =
    boxes[3..].map(box => BoundingBox { ..box, y: box.y - title.y }) else panic("the map is open")
  said = text_of(tab, "#task, #verdict")
  is_too_wide = tab.overflows_horizontally(css("html, aside"))
  Layout { said, is_too_wide, scene, panel, title, heading, words, map, legend }
}

const sayings: List<Text> = [
  "Pick a spot", "Skip the dark", "You found", "is B. Find", "The next is yours",
  "is D. The answers", "has one. All", "has one. Dark", "buttons. Dark", "start. All",
  "start. Dark", "Too few", "already sees", "answers on the map", "No spot anywhere",
  "None on the map",
]

// Plays until the panel has said each kind of thing that it can, at its longest. Time passes only
// where it says so, and so she can cross an answer without stopping on it.
fn every_layout(tab: BrowserTab) -> List<Layout> {
  tab.set_reduced_motion(true)
  seen = layouts_of_numbered(tab) + layouts_of_planting(tab) + layouts_off_the_map(tab)
  expect sayings.filter(words => not seen.any(layout => layout.said.contains(words))) == []
  seen
}

// Before the first hint, and after each.
fn layouts_of_hints(tab: BrowserTab) -> List<Layout> {
  var seen: List<Layout> = [layout_of(tab)]
  for _ in 0..5 { seen.push(layout_after(tab, "Hint")) }
  expect tab.is_disabled("Hint")
  seen
}

fn layout_after(tab: BrowserTab, button: Str) -> Layout {
  tab.click(button)
  layout_of(tab)
}

const longer_than_a_toast = 10s

// Challenge 1 is hinted, solved and made harder, and challenge 7 loses its answers on the map.
fn layouts_of_numbered(tab: BrowserTab) -> List<Layout> {
  var seen = layouts_of_hints(tab)
  tab.press("d")
  seen.push(layout_of(tab))
  wait(longer_than_a_toast)
  seen.push(layout_of(tab))
  for button in ["One more tree", "Show me", "Back to challenge 1"] {
    seen.push(layout_after(tab, button))
  }

  tab.store(:local, "challenge", `{"number":7,"solved_before":6}`)
  seen.push(layout_after(tab, "Show me"))
  wait(longer_than_a_toast)
  seen.push(layout_of(tab))
  seen.push(layout_after(tab, "One more tree"))
  for _ in 0..12 { tab.press("d") }
  seen + [layout_of(tab)]
}

// She gets the first five verdicts, and ends with trees whose answers are all beyond the map.
fn layouts_of_planting(tab: BrowserTab) -> List<Layout> {
  var seen: List<Layout> = [layout_after(tab, "Plant your own")]
  for (east, north) in [(0, 1), (1, 1), (1, 2), (0, 2), (0, 1), (0, 1)] {
    press_map(tab, east, north)
    seen.push(layout_of(tab))
  }

  plant(tab, far_trees + [(0, 1), (0, 2), (1, 1), (1, 2)])
  seen + [layout_of(tab)]
}

// She takes the map to one of those answers, and then takes another map away from its own.
fn layouts_off_the_map(tab: BrowserTab) -> List<Layout> {
  tab.click("Set it")
  var seen = layouts_of_hints(tab)
  for _ in 0..7 { tab.press("d") }
  seen.push(layout_of(tab))
  visit_link(northern_trees, tab: tab)
  for _ in 0..3 { tab.press("s") }
  seen + layouts_of_hints(tab)
}

// Whether the scene, the words, the whole map and its key all show on a screen of 390 by 800, with
// the panel scrolled so that its title is this far down.
fn fits_a_phone(layout: Layout, top: F64) -> Bool {
  Layout { scene, panel, heading, words, map, legend, .. } = layout
  scene.y == 0.0
    and scene.height >= 250.0
    and scene.y + scene.height <= panel.y <= top + heading.y
    and words.y + words.height <= map.y
    and map.width >= 272.0
    and map.y + map.height <= legend.y
    and legend.height < 24.0
    and top + legend.y + legend.height <= 800.0
    and not layout.is_too_wide
}

test "at 390 by 800, whatever the panel says, the scene, words, map and key are on the first screen" {
  set_time_limit(3m)
  tab = open_map(tab: window_for(each(Pointer.finger, Pointer.mouse), 390, 800))
  layouts = every_layout(tab)
  expect layouts.filter(layout => not fits_a_phone(layout, layouts[0].title.y)) == []
}

test "at 390 by 800, she needn't scroll back to the map after pressing a button under it" {
  set_time_limit(120s)
  tab = open_map(tab: window_for(:mouse, 390, 800))
  var seen = layouts_of_hints(tab)
  tab.press("d")
  rest()
  seen.push(layout_after(tab, "One more tree"))

  // The last tree in the list is far down the panel.
  tab.click(css("li:last-child button"))
  planting = layouts_of_planting(tab)
  expect planting.all(layout => layout.title == planting[0].title and layout.map == planting[0].map)
  seen += planting + [layout_after(tab, "Set it")]
  tab.click("Show me")
  rest()
  seen.push(layout_of(tab))
  expect seen.filter(layout => not fits_a_phone(layout, layout.title.y)) == []
}

test "picking the same point of the screen again turns the fourth tree white" {
  set_time_limit(120s)
  (pointer, width, height) =
    each((Pointer.finger, 844, 390), (Pointer.finger, 915, 412), (Pointer.mouse, 900, 700))
  tab = open_map(tab: window_for(pointer, width, height))
  tab.click("Plant your own")
  if pointer == :finger { tab.scroll_by(css("aside"), 0.0, 120.0) }
  for (east, north) in [(0, 2), (1, 2), (0, 3)] { press_map(tab, east, north, pointer: pointer) }

  map = tab.bounding_box(css("#map"))
  (x, y) = (map.x + 7.5 * map.width / 13.0, map.y + 7.5 * map.height / 13.0)
  for verdict in ["No spot anywhere", "18 answers on the map."] {
    press_at(tab, pointer, css("main"), x, y)
    wait(1s)
    expect text_of(tab, "#verdict").starts_with(verdict) and tab.bounding_box(css("#map")) == map
  }

  expect tab.count(css("li")) == 3
}

test "on a phone on its side, the map stays put when a walk solves the challenge" {
  tab = open_map(tab: window_for(:finger, 844, 390))
  tab.scroll_by(css("aside"), 0.0, 130.0)
  map = tab.bounding_box(css("#map"))
  press_at(
    tab,
    :finger,
    css("main"),
    map.x + 7.5 * map.width / 13.0,
    map.y + 10.5 * map.height / 13.0,
  )
  rest()
  expect text_of(tab, "#solved") == "1 solved" and tab.bounding_box(css("#map")) == map
}

test "in any window, the map stays put whatever the panel says, and no words are cut off" {
  set_time_limit(5m)
  (pointer, width, height) = each(
    (Pointer.finger, 320, 568),
    (Pointer.finger, 390, 800),
    (Pointer.finger, 568, 320),
    (Pointer.finger, 844, 390),
    // This panel is as narrow as any is with a scroll bar, which the test browser hides.
    (Pointer.mouse, 289, 700),
    (Pointer.mouse, 900, 700),
    (Pointer.mouse, 1280, 720),
  )
  layouts = every_layout(open_map(tab: window_for(pointer, width, height)))
  for layout in layouts {
    expect layout.map == layouts[0].map and layout.words.y + layout.words.height <= layout.map.y
  }
}

test "scrolled to the panel's end, the map stays put as what's under it gets shorter" {
  set_time_limit(3m)
  (width, height) = each((390, 800), (568, 320), (844, 390), (900, 560))
  tab = open_map(tab: window_for(:finger, width, height))
  tab.click("Plant your own")
  plant(tab, [(1, -2), (1, -1), (2, -2), (2, -1)])
  tab.scroll_by(css("aside"), 0.0, 2000.0)
  map = tab.bounding_box(css("#map"))

  // The keys turn each tree white, since a step that points at the map may scroll to it.
  for key in ["s", "a", "w", "d"] {
    tab.press("enter")
    tab.press(key)
    expect tab.bounding_box(css("#map")) == map
  }

  expect tab.count(css("li")) == 0
}

test "an arrow that changes the tab doesn't turn her too" {
  tab = open_map()
  tab.press("left")
  rest()
  expect tab.is_visible("No avenues yet") and text_of(tab, "#bearing") == "7°"
}
