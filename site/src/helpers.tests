import json
import test_tabs { BrowserTab, TestColor, css, open_blank_tab, wait }
import ./rules/samples { as_link_text }

pub const orchard = css("#orchard")

// These three use a new tab of 1280 by 800, unless they're given one.
pub fn open_orchard(tab: BrowserTab? = none) -> BrowserTab { load("/", tab) }

pub fn open_map(tab: BrowserTab? = none) -> BrowserTab {
  opened = load("/", tab)
  opened.click("Map and challenge")
  opened
}

pub fn visit_link(trees: [(Int, Int)], tab: BrowserTab? = none) -> ignorable BrowserTab {
  load("/?trees={as_link_text(trees)}", tab)
}

fn load(address: Str, given: BrowserTab?) -> BrowserTab {
  tab = given else open_blank_tab()
  tab.visit(address)

  // Few frames make the tests quick.
  tab.set_frame_rate(4)
  tab
}

pub type Pointer = mouse | finger

// A blank tab to open the page in, whose window is used with this pointer alone.
pub fn window_for(pointer: Pointer, width: Int, height: Int) -> BrowserTab {
  tab = open_blank_tab()
  if pointer == :finger { tab.add_touch_screen() }
  tab.resize(width, height)
  tab
}

// Waits for any turn or walk to end.
pub fn rest() { wait(5s) }

pub fn click_and_rest(tab: BrowserTab, buttons: [Str]) {
  for button in buttons {
    tab.click(button)
    rest()
  }
}

pub fn text_of(tab: BrowserTab, selector: Str) -> Text { tab.texts(css(selector)).join(" | ") }

// Where she is, which challenge she's on, and how she's doing.
pub fn state_of(tab: BrowserTab) -> Text { text_of(tab, "#position, h2, #solved, #in-sight") }

// The names on the saved chart, in the order that they were found.
pub fn charted(tab: BrowserTab) -> Text {
  saved = json.parse(tab.stored(:local, "notebook") else return "")
  names =
    saved.at("avenues").items().map(name => "{name.at("across").int()}/{name.at("along").int()}")
  names.join(" ")
}

// Where the scene shows something that's `side` focal lengths right of its middle.
pub fn x_of(tab: BrowserTab, side: F64) -> F64 {
  box = tab.bounding_box(orchard)
  box.width / 2.0 + side * max(box.width / 1.5, box.height * 0.95)
}

// Drags the direction that's `angle` radians to the right into the middle.
pub fn drag_round(tab: BrowserTab, angle: F64) {
  tab.point_at(orchard, x_of(tab, angle.tan()), 200.0)
  tab.pointer_down()
  tab.point_at(orchard, x_of(tab, 0.0), 200.0)
  wait(500ms)
  tab.pointer_up()
  rest()
}

// With the first challenge over, stopping on one of its answers doesn't turn her.
pub fn close_first_challenge(tab: BrowserTab) {
  tab.store(:local, "challenge", `{"outcome":"shown"}`)
}

// The map is 13 rows square, and a challenge starts in the middle of its third row from the bottom.
fn map_point(tab: BrowserTab, east: Int, north: Int) -> (F64, F64) {
  row = tab.bounding_box(css("#map")).width / 13.0
  ((6.5 + F64(east)) * row, (10.5 - F64(north)) * row)
}

pub fn map_color(tab: BrowserTab, east: Int, north: Int, nudge: F64 = 0.0) -> TestColor {
  (x, y) = map_point(tab, east, north)
  tab.color_at(css("#map"), x + nudge, y)
}

// How green a square's grass is. A pale sight line may cross one corner, so this tries two.
pub fn map_green(tab: BrowserTab, east: Int, north: Int) -> Int {
  (x, y) = map_point(tab, east, north)
  left = tab.color_at(css("#map"), x - 10.0, y + 8.0)
  right = tab.color_at(css("#map"), x + 10.0, y + 8.0)
  min(left.g, right.g)
}

pub fn press_at(tab: BrowserTab, pointer: Pointer, target: Str, x: F64, y: F64) {
  if pointer == :finger {
    tab.finger_down(target, x, y)
    tab.finger_up()
  } else {
    tab.point_at(target, x, y)
    tab.pointer_down()
    tab.pointer_up()
  }
}

pub fn press_map(tab: BrowserTab, east: Int, north: Int, pointer: Pointer = :mouse) {
  (x, y) = map_point(tab, east, north)
  press_at(tab, pointer, css("#map"), x, y)
}

pub fn pick_on_map(tab: BrowserTab, east: Int, north: Int) {
  press_map(tab, east, north)
  rest()
}

pub fn plant(tab: BrowserTab, trees: [(Int, Int)]) {
  for (east, north) in trees { press_map(tab, east, north) }
}

pub fn open_planting() -> BrowserTab {
  tab = open_map()
  tab.click("Plant your own")
  tab
}

pub fn set_own(tab: BrowserTab, trees: [(Int, Int)]) {
  tab.click("Plant your own")
  plant(tab, trees)
  tab.click("Set it")
}

pub fn reload_map(tab: BrowserTab) {
  tab.reload()
  tab.click("Map and challenge")
}

// Whether the corner of a square on the map is gold.
pub fn is_marked(tab: BrowserTab, east: Int, north: Int) -> Bool {
  (x, y) = map_point(tab, east, north)
  corner = tab.color_at(css("#map"), x + 10.0, y + 10.0)
  corner.r > 230 and corner.b < 170
}
