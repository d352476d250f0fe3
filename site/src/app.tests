import test_tabs
import ./helpers { color_at, open_finished }

with test_tabs

test "the page shows a bright comb on a dark ground" {
  tab = open_finished()
  expect color_at(tab, -31.0, -19.0).r > 230
  expect color_at(tab, -72.0, -72.0).r < 50
}
