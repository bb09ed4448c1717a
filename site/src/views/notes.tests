import test_tabs { css, open_tab, wait }
import ../helpers {
  bars, color_at, enter, hold, point_at, pose, score, slide_a_square, teal, wait_for_nudge, yellow,
}
import ../samples {
  narrowest_hallway, nothing_left, piece_shaved_later, trimmed_and_nothing_left, trimmed_pieces,
  two_halves, two_uneven_pieces,
}

with test_tabs

test "the costliest moment is named, and shown with its cells in red" {
  tab = open_tab("/")
  slide_a_square(tab)
  expect tab.texts(css("#costliest > *"))
    == ["The costliest moment takes 420 cells", "The block is leaving pose 1."]
  tab.click("Pose 2")
  tab.click("Show me")
  expect tab.value("Moment of the trip") == "20"
  expect color_at(tab, 200.0, 138.0) == "#e8432b" and color_at(tab, 200.0, 134.0) == yellow
  expect color_at(tab, 268.0, 70.0) == yellow and color_at(tab, 272.0, 70.0) == teal
}

test "the moment that cuts the block in two is the costliest" {
  (address, cells, parts, percent, figures) = each(
    (
      two_halves,
      "2,350",
      "145 shaved off, 2,205 broken away",
      75,
      "4,238 shaved off, 2,131 broken off",
    ),
    (
      two_uneven_pieces,
      "2,874",
      "147 shaved off, 2,727 broken away",
      75,
      "4,362 shaved off, 1,742 broken off",
    ),
    (piece_shaved_later, "816", "201 shaved off, 615 broken away", 55, "6,199 shaved off"),
  )
  tab = open_tab(address)
  expect tab.texts(css("#costliest > *")) == [
    "The costliest moment takes {cells} cells",
    parts,
    "The block is {percent}% of the way from pose 1 to pose 2.",
  ]
  expect tab.texts(css(".waste")) == [figures]
  tab.click("Show me")
  expect tab.value("Moment of the trip") == "{20 + percent / 5}"
}

test "a piece that the costliest moment breaks away is red until that moment ends" {
  (address, x, y, next_moment, color_after) = each(
    (two_halves, 480.0, 210.0, "36", "#9a958c"),
    (piece_shaved_later, 205.0, 130.0, "32", yellow),
  )
  tab = open_tab(address)
  tab.click("Show me")
  expect color_at(tab, x, y) == "#e8432b"
  tab.type("Moment of the trip", next_moment)
  expect color_at(tab, x, y) == color_after
}

test "a note has no parts when nothing breaks away, or no sofa is left" {
  (address, cells, place) = each(
    ("/", "300", "70% of the way from the start to pose 1"),
    (nothing_left, "1,754", "leaving the start"),
  )
  expect open_tab(address).texts(css("#costliest > *"))
    == ["The costliest moment takes {cells} cells", "The block is {place}."]
}

test "a nudge does what it says, and gains what it promised, once" {
  set_time_limit(120s)
  tab = open_tab("/")
  before = score(tab)
  wait_for_nudge(tab)
  promise = tab.texts(css("#nudge > *"))

  // The dashed outline's long side passes 50 cm from the nudged pose.
  dashes = List.filled_by(8, i => color_at(tab, 440.64 + F64(i), 167.36 + F64(i)))
  expect dashes.has("#4fe39a")
  tab.double_click("Nudge it")
  expect score(tab) > before
  expect promise
    == ["A nudge to pose 2 gains {score(tab) - before} cells", "Slide 8 cm left, 8 cm down."]
  expect pose(tab) == "462 118 45"
  tab.click("Undo")
  expect score(tab) == before and tab.is_disabled("Undo")
}

test "a nudge is withdrawn as soon as the plan changes" {
  set_time_limit(120s)
  tab = open_tab("/")
  wait_for_nudge(tab)
  expect tab.is_enabled("Nudge it")
  tab.click(each("Turn: one more", "The Squeeze"))
  expect tab.is_disabled("Nudge it") and tab.is_visible("Trying nudges…")
}

test "a change before, during or after a search gets a nudge of its own" {
  set_time_limit(5m)
  tab = open_tab("/")

  // The search begins when the plan has been still for 150 ms.
  wait(each(100ms, 150ms, 1s))
  tab.click("Turn: one more")
  before = score(tab)
  wait(100ms)
  expect tab.is_visible("Trying nudges…")
  wait_for_nudge(tab)
  promise = tab.texts(css("#nudge > strong"))[0]
  tab.click("Nudge it")
  expect score(tab) > before and promise.ends_with(" gains {score(tab) - before} cells")
}

test "a nudge is withdrawn during a drag, and comes back if that's canceled" {
  set_time_limit(120s)
  tab = open_tab("/")
  wait_for_nudge(tab)
  promise = tab.texts(css("#nudge > *"))
  hold(tab, 470.0, 110.0)
  point_at(tab, 440.0, 140.0)

  // This would be long enough to find one.
  wait(1s)
  expect tab.is_disabled("Nudge it")
  tab.press("escape")
  expect tab.is_enabled("Nudge it") and tab.texts(css("#nudge > *")) == promise
}

test "the page says so when no nudge helps" {
  set_time_limit(120s)
  tab = open_tab("/")
  enter(tab, "Across", "0")
  enter(tab, "Down", "480")
  wait_for_nudge(tab)
  expect score(tab) == 0
  expect tab.is_visible("No nudge that we tried helps") and tab.is_disabled("Nudge it")
}

test "trimmed rows are in the figures, and in no bar or note" {
  (address, cells, figures, total) = each(
    (trimmed_pieces, 1304, "850 trimmed, 5,082 shaved off, 1,264 broken off", 6346),
    (trimmed_and_nothing_left, 0, "850 trimmed, 7,650 shaved off", 7650),
    (narrowest_hallway, 1598, "3,400 trimmed, 3,502 shaved off", 3502),
  )
  tab = open_tab(address)
  expect score(tab) == cells and tab.texts(css(".waste")) == [figures] and bars(tab).sum() == total
  if cells == 1304 {
    expect tab.texts(css("#costliest > *")) == [
      "The costliest moment takes 1,567 cells",
      "214 shaved off, 1,353 broken away",
      "The block is 55% of the way from pose 1 to pose 2.",
    ]
  }
}
