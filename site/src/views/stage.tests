import test_tabs { css, open_tab }
import ../helpers {
  blueprint, click_at, color_at, drag, drag_finger, hold, move_finger, open_hallway, point_at, pose,
  put_finger, records, score, teal, widths,
}
import ../samples { fine_dogleg, two_uneven_pieces }

with test_tabs

test "the stage shows the block in the chosen corridor" {
  tab = open_tab("/")
  expect color_at(tab, 490.0, 100.0) == teal and color_at(tab, 509.0, 170.0) == teal
  expect color_at(tab, 100.0, 320.0) == blueprint and color_at(tab, 100.0, 80.0) != blueprint
  tab.click("The Landing")
  expect color_at(tab, 505.0, 240.0) == teal
  expect color_at(tab, 100.0, 320.0) != blueprint and color_at(tab, 100.0, 80.0) == blueprint
}

test "a piece that breaks off is gray, and only then has a place in the legend" {
  tab = open_tab(two_uneven_pieces)
  tab.type("Moment of the trip", "80")
  expect color_at(tab, 480.0, 145.0) == "#9a958c" and color_at(tab, 470.0, 420.0) == teal
  expect tab.is_visible("Breaks off")
  tab.click("Start over")
  expect not tab.is_visible("Breaks off")
}

test "the whole block is on the canvas at every finish" (corridor: Corridor) {
  finish = corridor.finish()
  expect finish.angle % 90 == 0
  (across, down) = if finish.angle % 180 == 0 { (170, 50) } else { (50, 170) }
  expect across <= finish.x <= drawn_width - across
  expect down <= finish.y <= floor_plan.drawn_height(corridor.level()) - down
}

test "a sofa that's carved from the block's very front is in view at The Squeeze's finish" {
  tab = open_tab("/?plan=squeeze_330.100.0_380.100.45_480.110.90")
  tab.type("Moment of the trip", "100")
  expect color_at(tab, 490.0, 488.5) == teal and color_at(tab, 490.0, 492.0) != teal
  expect color_at(tab, 600.0, 497.0) == blueprint
}

test "a drag carves as it goes, and is one step to undo" {
  tab = open_tab("/")
  before = score(tab)
  hold(tab, 430.0, 100.0)
  point_at(tab, 425.0, 130.0)
  expect score(tab) < before
  point_at(tab, 410.0, 101.0)
  tab.pointer_up()
  point_at(tab, 300.0, 300.0)
  expect tab.is_visible("Pose 1 of 3") and pose(tab) == "410 100 0"
  tab.click("Undo")
  expect score(tab) == before and tab.is_disabled("Undo")
}

test "a knob turns the pose" {
  tab = open_tab("/")
  drag(tab, (551.3, 191.3), (570.0, 283.2))
  expect pose(tab) == "470 110 60"
}

test "on a phone that's held sideways, a finger turns a knob from as far off as when it's upright" {
  tab = open_tab("/")
  (width, height) = each((360, 740), (800, 360))
  tab.resize(width, height)
  drag_finger(tab, (572.5, 212.5), (570.0, 283.2))
  expect pose(tab) == "470 110 60"
}

test "the handles grow in the same windows in which the plan's words shrink" {
  set_time_limit(120s)
  tab = open_tab("/")
  swatch = css(".stage li:first-child i")
  usual_width = tab.bounding_box(swatch).width
  for (width, height, is_phone) in [
    (phone_width - 1, 800, true), (phone_width + 1, 800, false),
    (800, phone_height - 1, true), (800, phone_height + 1, false),
  ] {
    tab.resize(width, height)

    // This is 13 cm from the middle of pose 2, so only a larger marker hides the sofa there.
    expect (color_at(tab, 483.0, 110.0) != teal) == is_phone
    expect (tab.bounding_box(swatch).width < usual_width) == is_phone
  }
}

test "a click chooses a pose, and a drag on nothing does nothing" {
  tab = open_tab("/")
  click_at(tab, 480.0, 150.0)
  drag(tab, (200.0, 400.0), (250.0, 350.0))
  expect tab.is_visible("Pose 3 of 3") and tab.is_disabled("Undo")
}

test "a second finger is ignored, and an interrupted drag is put back" {
  tab = open_tab("/")
  put_finger(tab, 470.0, 110.0)
  move_finger(tab, 450.0, 130.0)
  put_finger(tab, 430.0, 100.0, finger: 2)
  move_finger(tab, 300.0, 100.0, finger: 2)
  tab.finger_up(finger: 2)
  expect pose(tab) == "450 130 45"
  tab.cancel_touch()
  expect pose(tab) == "470 110 45" and tab.is_disabled("Undo")
}

test "a number that's left in a field isn't given to the pose that's grabbed next" {
  tab = open_tab("/")
  tab.type("Turn", "50")
  drag(tab, (430.0, 100.0), (410.0, 100.0))
  expect pose(tab) == "410 100 0"
  tab.click("Pose 2")
  expect pose(tab) == "470 110 50"
}

test "a click that trembles leaves a friend's pose where it is, and doesn't claim their sofa" {
  tab = open_tab("/?plan=corner_372.102.0_422.158.45_480.208.90")
  drag(tab, (372.0, 102.0), (372.3, 102.0))
  expect pose(tab) == "372 102 0" and tab.is_visible("Your best: 3,732 cells")
}

test "a finger on a marker takes that pose, and not a knob that's beside it" {
  tab = open_tab(fine_dogleg)
  tab.resize(390, 800)
  tab.click("Pose 3")
  put_finger(tab, 320.0, 293.0)
  tab.finger_up()
  expect tab.is_visible("Pose 4 of 6")
}

test "of two markers in one place, a click takes the one whose number shows" {
  tab = open_tab("/?plan=corner_480.100.0_480.100.90_480.250.90")
  tab.click("Pose 3")
  click_at(tab, 480.0, 100.0)
  expect tab.is_visible("Pose 2 of 3")
}

test "a drag of the door's edge carves as it goes, and only counts once it's let go" {
  tab = open_hallway()
  hold(tab, 450.0, 155.0)
  point_at(tab, 454.0, 155.0)
  expect tab.value("Door") == "76" and score(tab) == 3014
  tab.press("escape")
  tab.pointer_up()
  expect tab.value("Door") == "80" and score(tab) == 3148 and tab.is_disabled("Undo")
  expect tab.stored(:local, "hallway") is none

  hold(tab, 450.0, 155.0)
  point_at(tab, 470.0, 155.0)
  point_at(tab, 454.0, 155.0)
  tab.pointer_up()
  expect tab.value("Door") == "76" and pose(tab) == "470 110 45"
  tab.click("Undo")
  expect tab.value("Door") == "80" and tab.is_disabled("Undo")
}

test "a finger drags either inner wall, and the trip stays at its moment" {
  tab = open_hallway()
  (width, height) = each((360, 740), (800, 360))
  tab.resize(width, height)
  tab.type("Moment of the trip", "7")
  drag_finger(tab, (60.0, 150.0), (90.0, 180.0))
  drag_finger(tab, (410.0, 320.0), (460.0, 300.0))
  expect widths(tab) == "130/70/70" and tab.value("Moment of the trip") == "7"
}

test "a wall's drag sets a record where it's let go, and none on the way" {
  tab = open_hallway()
  tab.type("Across", "450")
  hold(tab, 450.0, 155.0)
  point_at(tab, 452.0, 155.0)
  point_at(tab, 454.0, 155.0)
  expect score(tab) == 3238 and records(tab) == ["Your best: 3,014 cells"]
  tab.pointer_up()
  tab.click("Start over")
  expect records(tab) == ["Your best: 3,238 cells"]
  tab.click("Door: two more")
  expect tab.is_disabled("Bring it back")
}
