import test_tabs { css, open_tab }

test "the comet is painted, and the sky is left bare" with test_tabs {
  tab = open_tab("/")
  expect tab.color_at(css("canvas"), 640, 500).a == 255
  expect tab.color_at(css("canvas"), 20, 20).a == 0
}
