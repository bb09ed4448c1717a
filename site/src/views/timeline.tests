import test_tabs { css, open_tab, wait }
import ../helpers { color_at, slide_a_square, teal, yellow }

with test_tabs

const slider = "Moment of the trip"

test "the trip plays from the start, pauses, goes on and stops at the finish" {
  tab = open_tab("/")
  tab.set_frame_rate(5)
  tab.click("Play")
  expect tab.value(slider) == "0"
  wait(1s)
  tab.click("Pause")
  paused = tab.value(slider)
  expect paused != "0"
  wait(1s)
  tab.click("Play")
  expect tab.value(slider) == paused
  wait(6s)
  expect tab.value(slider) == "80"
  tab.click("Play")
  expect tab.value(slider) == "0"
}

test "choosing a pose stops the trip there" {
  tab = open_tab("/")
  tab.click("Play")
  tab.click("Pose 3")
  wait(100ms)
  expect tab.value(slider) == "60" and tab.is_visible("Play")
  expect tab.texts(css(".stops [aria-pressed=true]")) == ["3"]
}

test "the block is whole at the start, and only the sofa reaches the finish" {
  tab = open_tab("/")
  tab.type(slider, "0")
  expect color_at(tab, 210.0, 80.0) == teal
  expect color_at(tab, 130.0, 56.0) == yellow and color_at(tab, 290.0, 56.0) == yellow
  tab.type(slider, "80")
  expect color_at(tab, 500.0, 295.0) == teal
  expect color_at(tab, 524.0, 215.0) != yellow and color_at(tab, 524.0, 375.0) != yellow
}

test "each bar is as tall as its moment's loss" {
  tab = open_tab("/")
  slide_a_square(tab)

  // The front meets the wall after 15 cm, at 6.75 cm a moment. Then the back goes down 7 rows a
  // moment.
  for (moment, loss) in [(1, "0"), (2, "150"), (20, "420"), (26, "420"), (27, "60"), (28, "0")] {
    expect tab.attribute(css(".track rect:nth-child({moment + 1})"), "height") == loss
  }

  expect tab.attribute(css("rect.costliest"), "x") == "20"
}
