import test_tabs { css, open_tab }

test "the ice is painted solid, below a thin sky" with test_tabs {
  tab = open_tab("/")
  expect tab.color_at(css("canvas"), 640, 400).a == 255
  expect tab.color_at(css("canvas"), 640, 5).a < 255
}
