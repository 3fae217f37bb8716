import test_tabs { BoundingBox, BrowserTab, css, wait }
import ../helpers {
  Pointer, open_map, plant, press_at, press_map, rest, text_of, visit_link, window_for,
}
import ../rules/samples { far_trees, northern_trees }

with test_tabs

// Where things are, with the panel's title as the top.
data Layout { said: Text, words: BoundingBox, map: BoundingBox, legend: BoundingBox }

fn layout_of(tab: BrowserTab) -> Layout {
  boxes = tab.bounding_boxes(css("aside > header, #task, #verdict, #map, figcaption"))
  [_, words, map, legend] =
    boxes.map(box => BoundingBox { ..box, y: box.y - boxes[0].y }) else panic("the map is open")
  Layout { said: text_of(tab, "#task, #verdict"), words, map, legend }
}

const sayings: List<Text> = [
  "Pick a spot", "Skip the dark", "You found", "is B. Find", "The next is yours",
  "is D. The answers", "has one. All", "has one. Dark", "buttons. Dark", "start. All",
  "start. Dark", "Too few", "already sees", "answers on the map", "No spot anywhere",
  "None on the map",
]

// Plays until the panel has said each kind of thing that it can, at its longest.
fn every_layout(tab: BrowserTab) -> List<Layout> {
  tab.set_reduced_motion(true)
  var seen: List<Layout> = [layout_of(tab)]

  // Challenge 1 is hinted, solved and made harder, and challenge 7 loses its answers on the map.
  play(tab, edit seen, ["Hint x5", "d", "wait", "One more tree", "Show me", "Back to challenge 1"])
  tab.store(:local, "challenge", `{"number":7,"solved_before":6}`)
  play(tab, edit seen, ["Show me", "wait", "One more tree", "d x12", "Plant your own"])

  // These get the verdicts 2, 4, 3 and then 5.
  for trees in [
    [(0, 1), (1, 1), (1, 2)],
    [(0, 1), (0, 2)],
    [(0, 1)],
    [(0, 1), (0, 2), (1, 1), (1, 2)] + far_trees,
  ] {
    plant(tab, trees)
    seen.push(layout_of(tab))
  }

  // She takes the map to an answer, and then takes another away from its answers.
  play(tab, edit seen, ["Set it", "Hint x5", "d x7"])
  visit_link(northern_trees, tab: tab)
  play(tab, edit seen, ["s x3", "Hint x5"])

  expect sayings.filter(words => not seen.any(layout => layout.said.contains(words))) == []
  seen
}

// Each step is a button, a letter's key or a wait that outlasts a toast, and may say how many
// times.
fn play(tab: BrowserTab, edit seen: List<Layout>, steps: [Str]) {
  for step in steps {
    (control, times) = step.cut_text(" x")
    for _ in 0..(times?.to_int() else 1) {
      if control == "wait" {
        wait(10s)
      } else if control.size == 1 {
        tab.press(control)
      } else {
        tab.click(control)
      }
    }

    seen.push(layout_of(tab))
  }
}

test "at 390 by 800, whatever the panel says, its words, map and key are all on the first screen" {
  set_time_limit(3m)
  tab = open_map(tab: window_for(each(Pointer.finger, Pointer.mouse), 390, 800))
  top = tab.bounding_box(css("aside > header")).y
  for layout in every_layout(tab) {
    expect layout.words.y + layout.words.height <= layout.map.y and layout.map.width >= 272.0
    expect top + layout.legend.y + layout.legend.height <= 800.0
  }
}

test "picking the same point of the screen again turns the fourth tree white" {
  set_time_limit(120s)
  (pointer, width, height) =
    each((Pointer.finger, 844, 390), (Pointer.finger, 915, 412), (Pointer.mouse, 900, 700))
  tab = open_map(tab: window_for(pointer, width, height))
  tab.click("Plant your own")
  if pointer == :finger { tab.scroll_by(css("aside"), 0.0, 120.0) }
  for (east, north) in [(0, 2), (1, 2), (0, 3)] { press_map(tab, east, north, pointer: pointer) }

  map = tab.bounding_box(css("#map"))
  (x, y) = (map.x + 7.5 * map.width / 13.0, map.y + 7.5 * map.height / 13.0)
  for verdict in ["No spot anywhere", "18 answers on the map."] {
    press_at(tab, pointer, css("main"), x, y)
    wait(1s)
    expect text_of(tab, "#verdict").starts_with(verdict) and tab.bounding_box(css("#map")) == map
  }

  expect tab.count(css("li")) == 3
}

test "on a phone on its side, the map stays put when a walk solves the challenge" {
  tab = open_map(tab: window_for(:finger, 844, 390))
  tab.scroll_by(css("aside"), 0.0, 130.0)
  map = tab.bounding_box(css("#map"))
  press_at(
    tab,
    :finger,
    css("main"),
    map.x + 7.5 * map.width / 13.0,
    map.y + 10.5 * map.height / 13.0,
  )
  rest()
  expect text_of(tab, "#solved") == "1 solved" and tab.bounding_box(css("#map")) == map
}

test "in any window, the map stays put whatever the panel says, and no words are cut off" {
  set_time_limit(5m)
  (pointer, width, height) = each(
    (Pointer.finger, 320, 568),
    (Pointer.finger, 390, 800),
    (Pointer.finger, 568, 320),
    (Pointer.finger, 844, 390),
    // This panel is as narrow as any is with a scroll bar, which the test browser hides.
    (Pointer.mouse, 289, 700),
    (Pointer.mouse, 900, 700),
    (Pointer.mouse, 1280, 720),
  )
  layouts = every_layout(open_map(tab: window_for(pointer, width, height)))
  for layout in layouts {
    expect layout.map == layouts[0].map and layout.words.y + layout.words.height <= layout.map.y
  }
}

test "scrolled to the panel's end, the map stays put as what's under it gets shorter" {
  set_time_limit(3m)
  (width, height) = each((390, 800), (568, 320), (844, 390), (900, 560))
  tab = open_map(tab: window_for(:finger, width, height))
  tab.click("Plant your own")
  plant(tab, [(1, -2), (1, -1), (2, -2), (2, -1)])
  tab.scroll_by(css("aside"), 0.0, 2000.0)
  map = tab.bounding_box(css("#map"))

  // The keys turn each tree white, since a step that points at the map may scroll to it.
  for key in ["s", "a", "w", "d"] {
    tab.press("enter")
    tab.press(key)
    expect tab.bounding_box(css("#map")) == map
  }

  expect tab.count(css("li")) == 0
}
