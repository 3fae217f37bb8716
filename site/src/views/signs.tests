import test_tabs { wait }
import ../helpers { drag_round, open_orchard, orchard, rest, text_of, x_of }

with test_tabs

test "a sign stands under its tree, and shows a name once its avenue is found" {
  tab = open_orchard()
  sign = tab.bounding_box("Face 1/2 north-east")

  // The tree is 0.4636 radians from north, and she starts at 0.12.
  expect (sign.x + sign.width / 2.0).is_near(x_of(tab, 0.358), 1.0)
  expect tab.texts("Face 1/2 north-east") == ["?"]
  tab.click("Face 1/2 north-east")
  rest()
  expect text_of(tab, ".sign-charted") == "1/2"

  tab.press("l")
  rest()
  expect text_of(tab, ".sign") == "(1, 2) | (2, 4) | (3, 6)"
}

test "a tap on a tree turns her to its avenue" {
  tab = open_orchard()
  tab.point_at(orchard, x_of(tab, 0.37), 300.0)
  tab.pointer_down()
  tab.pointer_up()
  rest()
  expect text_of(tab, "#avenue") == "1/2"
}

test "a blossoming tree's sign says whether it's behind another" {
  tab = open_orchard()
  drag_round(tab, -0.45)
  expect text_of(tab, ".sign-hidden_blossom") == "A is behind"
    and text_of(tab, ".sign-blossom") == ""
  tab.press("a")
  rest()
  expect text_of(tab, ".sign-hidden_blossom") == "" and text_of(tab, ".sign-blossom") == "A"
  tab.click("Face tree A")
  rest()
  expect text_of(tab, "#avenue") == "2/3"
}

test "blossoming trees that are almost in line each keep their sign" {
  tab = open_orchard()
  tab.store(:local, "challenge", `{"number":6}`)
  expect text_of(tab, ".sign-blossom") == "C | B | D | G | E | H"
  expect text_of(tab, ".sign-hidden_blossom") == "A is behind"
  expect not tab.bounding_box("Face tree G").overlaps(tab.bounding_box("Face tree E"))

  // C is 1 west and 3 north, and this is in its crown.
  crown = tab.color_at(orchard, x_of(tab, -0.42), 350.0)
  expect crown.r > crown.g + 60
}

test "a drag that begins on a sign turns her" {
  tab = open_orchard()
  tab.hover("Face 1/2 north-east")
  tab.pointer_down()
  tab.point_at(orchard, x_of(tab, 0.0), 540.0)
  wait(500ms)
  tab.pointer_up()
  rest()
  expect text_of(tab, "#bearing") == "27°"
}
