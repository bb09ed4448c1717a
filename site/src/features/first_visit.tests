// A newcomer's first steps, which README.md gives as its example.
import test_tabs { css, open_tab }
import ../helpers { pose, records, score, wait_for_nudge }

with test_tabs

test "a nudge makes a bigger sofa, and starting over keeps it as the best" {
  set_time_limit(120s)
  hint = "Drag a numbered pose,"
  tab = open_tab("/")
  expect score(tab) == 3732 and tab.is_visible(hint)
  wait_for_nudge(tab)
  expect tab.texts(css("#nudge > *"))
    == ["A nudge to pose 2 gains 304 cells", "Slide 8 cm left, 8 cm down."]
  expect tab.is_visible("After the nudge")
  tab.click("Pose 1")
  expect not tab.is_visible("After the nudge")

  tab.click("Nudge it")
  expect tab.is_visible("Pose 2 of 3") and pose(tab) == "462 118 45"
  expect score(tab) == 4036 and records(tab) == ["Your best: 4,036 cells"]
  expect not tab.is_visible(hint)

  tab.click("Start over")
  expect score(tab) == 3732 and records(tab) == ["Your best: 4,036 cells"] and tab.is_visible(hint)
  tab.click("Bring it back")
  expect score(tab) == 4036
}
