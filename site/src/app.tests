import test_tabs { css, open_tab }

test "the ball is ginger, and has nothing round it" with test_tabs {
  tab = open_tab("/")
  fur = tab.color_at(css("canvas"), 380.0, 300.0)
  expect fur.r > fur.g > fur.b and fur.a == 255
  expect tab.color_at(css("canvas"), 20.0, 20.0).a == 0
}
