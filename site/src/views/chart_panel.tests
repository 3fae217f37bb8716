import test_tabs { BrowserTab, css }
import ../helpers { drag_round, open_orchard, rest, text_of }

with test_tabs

fn flowers(tab: BrowserTab) -> Text { text_of(tab, ".flower.found") }

test "an avenue flowers once, however often she finds it or its mirror image" {
  tab = open_orchard()
  expect tab.is_visible("No avenues yet") and flowers(tab) == ""
  drag_round(tab, 0.25)
  drag_round(tab, -0.38)
  drag_round(tab, -0.38)
  expect text_of(tab, "#lineage")
    == "2/5 is the widest avenue between 1/3 and 1/2: 1 + 1 rows across, and 3 + 2 along."
  expect text_of(tab, ".flower[aria-current=true]") == "2 5"

  tab.reload()
  expect tab.is_visible("2 avenues found") and flowers(tab) == "0 1 | 2 5"
  expect tab.count(css("path.grown")) == 4
}

test "a bud turns her to its avenue, and zooms in if that's too narrow to see" {
  tab = open_orchard()
  tab.click("Find 8/5")
  rest()
  expect text_of(tab, "#avenue") == "8/5" and flowers(tab) == "8 5"
  expect text_of(tab, "#bearing") == "58°" and text_of(tab, "#zoom") == "×9.9"
}

test "the chart follows her to a higher sheet, and she can climb down and up again" {
  tab = open_orchard()
  tab.click("Find 1/5")
  tab.click("Zoom in")
  tab.click("Next avenue to the left")
  rest()
  expect flowers(tab) == "1 6" and tab.is_visible("Find 2/9")
  tab.click("Climb down")
  expect flowers(tab) == "" and text_of(tab, ".more") == "+1"
  tab.click("Climb above 1/5")
  expect flowers(tab) == "1 6"
  tab.click("Back to the trunk")
  expect tab.is_visible("Find 1/1")
}

test "two tabs fill the same chart" {
  (first, second) = (open_orchard(), open_orchard())
  first.click("Find 1/2")
  second.click("Find 3/1")
  rest()
  expect flowers(first) == "1 2 | 3 1" and flowers(second) == "1 2 | 3 1"
}

test "a tab that slept through another's find doesn't save over it" {
  tab = open_orchard()
  tab.store(:local, "notebook", `{"avenues":[{"across":1,"along":2}]}`, is_heard: false)
  tab.click("Find 3/1")
  rest()
  expect flowers(tab) == "1 2 | 3 1"
}

test "a saved name is never shown if it isn't in lowest terms, or can't have been found" {
  tab = open_orchard()
  for (along, heading) in [
    (5, "1 avenue found"), (4, "No avenues yet"), (1_999_999_999, "No avenues yet"),
  ] {
    tab.store(:local, "notebook", `{"avenues":[{"across":2,"along":` + "{along}" + `}]}`)
    tab.reload()
    expect tab.is_visible(heading)
  }
}

test "an avenue that's saved twice is counted once, and the rest of the chart is kept" {
  tab = open_orchard()
  (half, sixth) = (`{"across":1,"along":2}`, `{"across":1,"along":6}`)
  tab.store(:local, "notebook", `{"avenues":[` + "{half},{sixth},{half},{sixth}" + `]}`)
  tab.reload()
  expect text_of(tab, "h2") == "2 avenues found"
  expect flowers(tab) == "1 2" and text_of(tab, ".more") == "+1"

  tab.click("Find 3/1")
  rest()
  expect text_of(tab, "h2") == "3 avenues found" and flowers(tab) == "1 2 | 3 1"
}

test "the chart runs from left to right, and a bud keeps her in the same quarter" {
  tab = open_orchard()
  lefts = ["1/3", "1/2", "1/1", "2/1", "3/1"].map(name => tab.bounding_box("Find {name}").x)
  expect lefts == lefts.sorted()
  expect tab.bounding_box("Find 0/1").x < lefts[2] < tab.bounding_box("Find 1/0").x

  drag_round(tab, -0.5)
  tab.click("Find 1/1")
  rest()
  expect text_of(tab, "#bearing") == "315°"
}

test "the narrowest avenue can be found from its bud, and the bud above it can't be picked" {
  tab = open_orchard()
  tab.store(:local, "notebook", `{"avenues":[{"across":1,"along":766}]}`)
  tab.click("Climb above 1/5")
  tab.click("Find 1/767")
  rest()
  expect text_of(tab, "#avenue") == "1/767" and flowers(tab) == "1 766 | 1 767"
  expect text_of(tab, ".sign[aria-current=true]") == "1/767"
  expect tab.is_disabled("Find 1/768")
}

test "one saved fraction that isn't in lowest terms doesn't cost her the rest of the chart" {
  tab = open_orchard()
  tab.store(:local, "notebook", `{"avenues":[{"across":1,"along":2},{"across":2,"along":6}]}`)
  tab.reload()
  tab.click("Find 3/1")
  rest()
  tab.reload()
  expect flowers(tab) == "1 2 | 3 1"
}

const damaged_entries: List<Text> = [
  `{"across":2,"along":6}`, `{"across":0,"along":0}`, `{"across":-1,"along":3}`,
  `{"across":1,"along":2000000001}`, `{"across":1,"along":1e400}`, `{"across":1.5,"along":2}`,
  `{"across":"1","along":3}`, `{"across":1}`, `"1/3"`, `[]`, `null`,
]

test "any damaged entry, anywhere in the saved chart, costs her only that entry" {
  set_time_limit(120s)
  tab = open_orchard()
  for damaged in damaged_entries {
    for place in 0..=2 {
      var entries: List<Text> = [`{"across":1,"along":2}`, `{"across":3,"along":1}`]
      entries.insert(place, damaged)
      tab.store(:local, "notebook", none)
      expect flowers(tab) == ""
      tab.store(:local, "notebook", `{"avenues":[` + entries.join(",") + `]}`)
      expect flowers(tab) == "1 2 | 3 1" and text_of(tab, "h2") == "2 avenues found"
    }
  }
}

test "a tab that slept through starting over still saves an avenue that she finds again" {
  tab = open_orchard()
  tab.store(:local, "notebook", `{"avenues":[{"across":1,"along":2}]}`)
  tab.store(:local, "notebook", `{"avenues":[]}`, is_heard: false)
  tab.click("Revisit 1/2")
  rest()
  tab.reload()
  expect flowers(tab) == "1 2"
}

// A saved chart of the avenues that go one row across for each of these many along.
fn saved_chart(alongs: [Int]) -> Text {
  `{"avenues":[` + alongs.map(along => `{"across":1,"along":` + "{along}" + `}`).join(",") + `]}`
}

test "a find is added to the chart as it's saved now, whichever one the tab last saw" {
  set_time_limit(120s)
  charts: List<List<Int>> = [[], [3], [2, 3]]
  (last_seen, newest) = (charts[each(0..3)], charts[each(0..3)])
  tab = open_orchard()
  tab.store(:local, "notebook", saved_chart(last_seen))
  tab.store(:local, "notebook", saved_chart(newest), is_heard: false)
  tab.click("Face 1/2 north-east")
  rest()

  expected = if newest.has(2) { newest } else { newest + [2] }
  expect tab.stored(:local, "notebook") == saved_chart(expected)
  expect flowers(tab) == expected.sorted().map(along => "1 {along}").join(" | ")
}
