import test_tabs { css, open_tab }

test "the page shows a bright comb on a dark ground" with test_tabs {
  tab = open_tab("/")
  expect tab.color_at(css("canvas"), 237.0, 300.0).r > 230
  expect tab.color_at(css("canvas"), 10.0, 10.0).r < 50
}
