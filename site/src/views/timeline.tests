import test_tabs { BrowserTab, css, open_tab, wait }
import ../helpers { bars, color_at, score, slide_a_square, teal, yellow }
import ../samples { hooked_sofa, piece_shaved_later, two_halves, two_uneven_pieces }

with test_tabs

const slider = "Moment of the trip"

test "the trip plays from the start, pauses, goes on and stops at the finish" {
  tab = open_tab("/")
  tab.set_frame_rate(5)
  tab.click("Play")
  expect tab.value(slider) == "0"
  wait(1s)
  tab.click("Pause")
  paused = tab.value(slider)
  expect paused != "0"
  wait(1s)
  tab.click("Play")
  expect tab.value(slider) == paused
  wait(6s)
  expect tab.value(slider) == "80"
  tab.click("Play")
  expect tab.value(slider) == "0"
}

test "choosing a pose stops the trip there" {
  tab = open_tab("/")
  tab.click("Play")
  tab.click("Pose 3")
  wait(100ms)
  expect tab.value(slider) == "60" and tab.is_visible("Play")
  expect tab.texts(css(".stops [aria-pressed=true]")) == ["3"]
}

test "the block is whole at the start, and only the sofa reaches the finish" {
  tab = open_tab("/")
  tab.type(slider, "0")
  expect color_at(tab, 210.0, 80.0) == teal
  expect color_at(tab, 130.0, 56.0) == yellow and color_at(tab, 290.0, 56.0) == yellow
  tab.type(slider, "80")
  expect color_at(tab, 500.0, 295.0) == teal
  expect color_at(tab, 524.0, 215.0) != yellow and color_at(tab, 524.0, 375.0) != yellow
}

test "each bar is as tall as its moment's loss" {
  tab = open_tab("/")
  slide_a_square(tab)

  // The front meets the wall after 15 cm, at 6.75 cm a moment. Then the back goes down 7 rows a
  // moment.
  heights = bars(tab)
  expect [1, 2, 20, 26, 27, 28].map(moment => heights[moment]) == [0, 150, 420, 420, 60, 0]
  expect tab.attribute(css("rect.costliest"), "x") == "20"
  expect tab.attribute(css(".track svg"), "viewBox") == "0 0 60 420"
  expect tab.attribute(css(".track rect:nth-child(3)"), "y") == "270"
}

test "the bars count what breaks away, and add up to all that the sofa lacks" {
  (address, cells, total, costliest, tallest) = each(
    (two_halves, 2131, 6369, 35, 2350),
    (two_uneven_pieces, 2396, 6104, 35, 2874),
    (piece_shaved_later, 2301, 6199, 31, 816),
  )
  tab = open_tab(address)
  heights = bars(tab)
  expect score(tab) == cells and heights.size == 80
  expect heights.sum() == total and heights[costliest] == tallest
  expect tab.attribute(css("rect.costliest"), "x") == "{costliest}"
}

test "a hook goes on the way from the lineup to the finish, and is in the chart and the figures" {
  set_time_limit(120s)
  tab = open_tab(hooked_sofa)
  expect score(tab) == 3207 and tab.texts(css(".waste")) == ["5,293 shaved off"]
  expect tab.texts(css(".stops > div")) == ["Start", "1", "2", "3", "Lineup", "Finish"]

  // The hook is 15 rows by 12 columns, and is 1 cm from the wall. It moves 1.25 cm a moment.
  heights = bars(tab)
  expect heights[80..100].count(it => it == 15) == 12 and heights[80..100].count(it => it == 0) == 8

  tab.type(slider, "80")
  expect color_at(tab, 440.0, 130.0) == yellow and color_at(tab, 440.0, 145.0) == yellow
  tab.type(slider, "90")
  expect color_at(tab, 440.0, 130.0) != yellow and color_at(tab, 440.0, 145.0) == yellow
}

// The samples are a crumb's width apart, and stop short of the sofa's shadow at the corner itself.
fn floor_beside_the_corner(tab: BrowserTab) -> List<Text> {
  List.filled_by(12 * 8, i => color_at(tab, F64(431 + i % 12 * 2), F64(133 + i / 12 * 2)))
}

test "once the trip has played, not a crumb of the hook is left in the first hall" {
  set_time_limit(120s)
  tab = open_tab(hooked_sofa)
  tab.type(slider, "0")
  bare_floor = floor_beside_the_corner(tab)
  tab.set_frame_rate(5)
  tab.click("Play")
  wait(8s)
  expect tab.value(slider) == "100"
  expect floor_beside_the_corner(tab) == bare_floor
}
