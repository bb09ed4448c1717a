import test_tabs { css, open_tab }
import ../helpers { hold, point_at, pose, score, wait_for_nudge }

with test_tabs

test "the keys edit the route" {
  tab = open_tab("/")
  for (key, after) in [
    ("left", "469 110 45"), ("down", "469 111 45"), ("e", "469 111 46"),
    (",", "430 100 0"), ("right", "431 100 0"), ("up", "431 99 0"), ("q", "431 99 -1"),
    (",", "431 99 -1"), ("ctrl+z", "431 99 0"), ("a", "450 105 23"), ("ctrl+z", "469 111 46"),
    ("ctrl+shift+z", "450 105 23"), ("delete", "469 111 46"), (".", "480 150 90"),
  ] {
    tab.press(key)
    expect pose(tab) == after
  }
}

test "the keys stop at nine poses and at one, as the buttons do" {
  set_time_limit(120s)
  tab = open_tab("/")
  for _ in 0..7 { tab.press("a") }
  expect tab.is_visible("Pose 8 of 9")
  for _ in 0..9 { tab.press("delete") }
  expect tab.is_visible("Pose 1 of 1")
}

test "the keys take a nudge and play the trip" {
  set_time_limit(120s)
  tab = open_tab("/")
  before = score(tab)
  wait_for_nudge(tab)
  tab.press("n")
  tab.press("p")
  expect score(tab) > before and tab.is_visible("Pause")
}

test "a control that uses the arrow keys keeps them" {
  tab = open_tab("/")
  for control in ["Moment of the trip", "Across", "The Corner"] {
    tab.press_in(control, "right")
    expect tab.is_disabled("Undo")
  }
}

test "during a drag, Escape puts the pose back and other keys do nothing" {
  tab = open_tab("/")
  hold(tab, 470.0, 110.0)
  point_at(tab, 440.0, 140.0)
  tab.press("delete")
  expect pose(tab) == "440 140 45"
  tab.press("escape")
  point_at(tab, 430.0, 150.0)
  tab.pointer_up()
  expect pose(tab) == "470 110 45" and tab.is_disabled("Undo")
}

test "the help lists the keys, and they rest while it's open" {
  tab = open_tab("/")
  tab.click("Help")
  expect tab.is_visible("Take the nudge") and tab.has_text(css(".help"), "each set of widths")
  expect tab.has_text(css(".help"), "“Try it in…” opens")
  tab.press("down")
  tab.click("Close")
  expect not tab.is_visible("Take the nudge") and tab.is_disabled("Undo")
}
