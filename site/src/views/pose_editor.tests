import test_tabs { BrowserTab, css, open_tab }
import ../helpers { enter, pose, score, slide_a_square }

with test_tabs

test "a worse pose loses foam, and a better one brings it back" {
  tab = open_tab("/")
  slide_a_square(tab)
  expect tab.texts(css(".figures > *")) == ["2,500 cells", "1.000 m²", "6,000 shaved off"]
  tab.click("Down: one less")
  expect pose(tab) == "320 99 0" and score(tab) == 2450
  tab.click("Down: one more")
  expect score(tab) == 2500
}

test "a field shows the pose's own number after a mistake" {
  tab = open_tab("/")
  for (typed, shown) in [
    ("", "470"), ("sofa", "470"), ("1e99", "470"), ("9000", "640"), ("700", "640"), (" 44.6", "45"),
  ] {
    enter(tab, "Across", typed)
    expect pose(tab) == "{shown} 110 45"
  }
}

test "a turn is rounded and held within 270 degrees, and a step past that leaves nothing to undo" {
  tab = open_tab("/")
  for (typed, shown, cells) in [
    ("-44.5", "-45", 2537), ("44.5", "45", 3732), ("400", "270", 1958), ("-999", "-270", 1907),
  ] {
    enter(tab, "Turn", typed)
    expect tab.value("Turn") == shown and score(tab) == cells
  }

  tab.click("Turn: one less")
  expect tab.value("Turn") == "-270"
  tab.click("Undo")
  expect tab.value("Turn") == "270"
}

test "a number that's left in a field goes to the pose that it was typed for" {
  tab = open_tab("/")
  tab.type("Turn", "50")
  tab.click("Pose 1")
  expect pose(tab) == "430 100 0"
  tab.click("Pose 2")
  expect pose(tab) == "470 110 50"
}

test "a number that's left in a field outlasts a click on the chart" {
  tab = open_tab("/")
  tab.type("Turn", "50")
  chart = tab.bounding_box("Moment of the trip")
  tab.point_at("Moment of the trip", chart.width / 4.0, chart.height / 2.0)
  tab.pointer_down()
  tab.pointer_up()
  expect pose(tab) == "430 100 0"
  tab.click("Pose 2")
  expect pose(tab) == "470 110 50"
}

// Presses a control this far along its width, and gives the moment that's then on show.
fn press_along(tab: BrowserTab, control: Str, share: F64, is_finger: Bool) -> Text {
  box = tab.bounding_box(control)
  if is_finger {
    tab.finger_down(control, box.width * share, box.height / 2.0)
    tab.finger_up()
  } else {
    tab.point_at(control, box.width * share, box.height / 2.0)
    tab.pointer_down()
    tab.pointer_up()
  }

  tab.value("Moment of the trip")
}

test "whatever is pressed next, a number that's left in a field does what an entered one does" {
  set_time_limit(5m)
  (control, share) = each(
    ("Moment of the trip", 0.1),
    ("Moment of the trip", 0.56),
    ("Pose 3", 0.5),
    ("Show me", 0.5),
    ("Add pose", 0.5),
    ("Down: one more", 0.5),
    ("The Dogleg", 0.5),
  )
  is_finger = each(false, true)
  (left, entered) = (open_tab("/"), open_tab("/", browser: "other"))
  left.type("Turn", "50")
  moment = press_along(left, control, share, is_finger)
  enter(entered, "Turn", "50")
  expect moment == press_along(entered, control, share, is_finger)
  expect left.stored(:local, "progress") == entered.stored(:local, "progress")
}

test "a pose is added where the block is, or else halfway to the next stop" {
  (moment, heading, added) = each(
    ("0", "Pose 1 of 4", "320 100 0"),
    ("24", "Pose 2 of 4", "438 102 9"),
    ("40", "Pose 3 of 4", "475 130 68"),
    ("80", "Pose 4 of 4", "480 223 90"),
  )
  tab = open_tab("/")
  tab.type("Moment of the trip", moment)
  tab.click("Add pose")
  expect tab.is_visible(heading) and pose(tab) == added
}

test "a route keeps between one and nine poses" {
  tab = open_tab("/")
  for _ in 0..6 { tab.click("Add pose") }
  expect tab.is_disabled("Add pose") and tab.is_visible("Pose 8 of 9")
  for _ in 0..8 { tab.click("Remove") }
  expect tab.is_disabled("Remove") and tab.is_visible("Pose 1 of 1")
  tab.click("Start over")
  expect tab.is_visible("Pose 1 of 3") and tab.is_disabled("Start over")
  tab.click("Undo")
  expect tab.is_visible("Pose 1 of 1")
}

test "going to a field stops the trip, so that the pose doesn't change under it" {
  tab = open_tab("/")
  tab.click("Play")
  tab.focus("Across")
  expect tab.is_visible("Play") and tab.value("Moment of the trip") == "20"
}

test "a pose that's added from the lineup on goes halfway to the lineup" {
  tab = open_tab("/?plan=squeeze_453.100.0_470.175.35_480.229.90")
  tab.type("Moment of the trip", each("80", "90", "100"))
  tab.click("Add pose")
  expect tab.is_visible("Pose 4 of 4") and pose(tab) == "480 262 90"
}
