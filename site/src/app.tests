import test_tabs { css, open_tab }
import ./helpers { color_at, teal }

with test_tabs

test "the page fits a phone, with larger handles and the score in sight" {
  tab = open_tab("/")
  expect color_at(tab, 483.0, 110.0) == teal and not tab.is_visible(css(".tally"))
  tab.resize(360, 740)
  expect color_at(tab, 483.0, 110.0) != teal
  expect tab.texts(css(".tally")) == tab.texts(css(".score"))
  for _ in 0..6 { tab.click("Add pose") }
  expect not tab.overflows_horizontally(css("html"))
}

test "nothing that's clicked or typed breaks the page" {
  set_time_limit(5m)
  open_tab("/").run_random_steps(50)
}
