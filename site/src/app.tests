import test_tabs { css, open_tab }

test "the orchard has sky above and grass below" with test_tabs {
  tab = open_tab("/")
  sky = tab.color_at(css("#orchard"), 700.0, 2.0)
  grass = tab.color_at(css("#orchard"), 700.0, 790.0)
  expect sky.b > sky.g > sky.r and grass.g > max(grass.r, grass.b)
}
