import test_tabs { BrowserTab, wait }
import ../helpers {
  click_and_rest, close_first_challenge, drag_round, open_orchard, orchard, rest, text_of, x_of,
}

with test_tabs

test "a sign stands under its tree, and shows a name once its avenue is found" {
  tab = open_orchard()
  sign = tab.bounding_box("Face 1/2 north-east")

  // The tree is 0.4636 radians from north, and she starts at 0.12.
  expect (sign.x + sign.width / 2.0).is_near(x_of(tab, 0.358), 1.0)
  expect tab.texts("Face 1/2 north-east") == ["?"]
  tab.click("Face 1/2 north-east")
  rest()
  expect text_of(tab, ".sign-charted") == "1/2"

  tab.press("l")
  rest()
  expect text_of(tab, ".sign") == "(1, 2) | (2, 4) | (3, 6)"
}

test "a pink tree's sign says whether it's behind another" {
  tab = open_orchard()
  close_first_challenge(tab)
  drag_round(tab, -0.45)
  expect text_of(tab, ".sign-hidden_pink") == "A is behind" and text_of(tab, ".sign-pink") == ""
  tab.press("a")
  rest()
  expect text_of(tab, ".sign-hidden_pink") == "" and text_of(tab, ".sign-pink") == "A"
  tab.click("Face tree A")
  rest()
  expect text_of(tab, "#avenue") == "2/3"
}

test "pink trees that are almost in line each keep their sign" {
  tab = open_orchard()
  tab.store(:local, "challenge", `{"number":6}`)
  expect text_of(tab, ".sign-pink") == "C | B | D | G | E | H"
  expect text_of(tab, ".sign-hidden_pink") == "A is behind"
  expect not tab.bounding_box("Face tree G").overlaps(tab.bounding_box("Face tree E"))

  // C is 1 west and 3 north, and this is in its crown.
  crown = tab.color_at(orchard, x_of(tab, -0.42), 350.0)
  expect crown.r > crown.g + 60
}

test "a drag that begins on a sign turns her" {
  tab = open_orchard()
  tab.hover("Face 1/2 north-east")
  tab.pointer_down()
  tab.point_at(orchard, x_of(tab, 0.0), 540.0)
  wait(500ms)
  tab.pointer_up()
  rest()
  expect text_of(tab, "#bearing") == "27°"
}

type Gesture = short_drag | long_drag | swipe | pinch

// Her bearing and zoom after a gesture that begins at a point of the target.
fn view_after(tab: BrowserTab, gesture: Gesture, target: Str, x: F64, y: F64) -> Text {
  box = tab.bounding_box(target)
  (left, top) = (box.x + x, box.y + y)
  if gesture is :short_drag | :long_drag {
    // The sign is still under the pointer after a short one. A long one ends outside the scene.
    tab.point_at(target, x, y)
    tab.pointer_down()
    tab.point_at(orchard, if gesture == :short_drag { left + 60.0 } else { 1000.0 }, top)
    wait(500ms)
    tab.pointer_up()
  } else {
    // The sign goes out of view before the finger has stopped.
    tab.finger_down(target, x, y)
    if gesture == :pinch { tab.finger_down(orchard, 300.0, top, finger: 2) }
    for to in [900.0, 1000.0] { tab.finger_move(orchard, to, top) }
    wait(500ms)
    tab.finger_up()
    if gesture == :pinch { tab.finger_up(finger: 2) }
  }

  rest()
  text_of(tab, "#bearing, #zoom, .caption small")
}

test "each gesture does the same from a sign as from the sky above it" {
  set_time_limit(120s)
  gesture = Gesture.all[each(0..4)]
  sign = each("Face 1/2 north-east", "Face tree B")
  tab = open_orchard()
  x = tab.bounding_box(sign).x + 10.0
  from_the_sky = view_after(tab, gesture, orchard, x, 200.0)
  expect not from_the_sky.starts_with("7°")
  tab.store(:local, "notebook", none)
  tab.reload()
  expect view_after(tab, gesture, sign, 10.0, 10.0) == from_the_sky
}

// A tap on the scene just there would turn her to 1/2.
test "a click, a tap or Enter on a sign faces its own tree" {
  tab = open_orchard()
  match each("click", "tap", "enter") {
    "click" => tab.click("Face tree B")
    "tap" => tab.tap("Face tree B")
    else => tab.press_in("Face tree B", "enter")
  }

  rest()
  expect text_of(tab, "#avenue") == "4/7" and text_of(tab, "#zoom") == "×7.2"
}

// Leaning moves this sign under another avenue.
test "a click on a sign isn't also a tap on the scene behind it" {
  tab = open_orchard()
  click_and_rest(tab, ["Find 2/5", "Look behind it", "Face the tree at (2, 5)"])

  expect text_of(tab, "#avenue") == "2/5"
}
