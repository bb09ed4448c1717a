import test_tabs { css, open_tab }
import ../helpers {
  bars, blueprint, choose_recent, color_at, drag, enter, extent, is_from_link, open_hallway, pose,
  recent, records, score, wait_for_nudge, widths,
}
import ../samples { fine_hallway }

with test_tabs

test "Your Hallway begins at 100, 80 and 120 with no stars, and its link carries the widths" {
  tab = open_tab("/")
  tab.click("Your Hallway")
  expect score(tab) == 3148 and records(tab) == ["Your best: 3,148 cells"]
  expect tab.texts(css(".waste")) == ["5,352 shaved off"] and tab.count(css(".goals")) == 0
  tab.click("Share")
  expect (tab.copied() else "").ends_with(
    "/?plan=hallway-100-80-120_430.100.0_470.110.45_480.150.90"
  )
}

test "only Your Hallway has widths to set" {
  tab = open_hallway()
  expect widths(tab) == "100/80/120" and extent(tab) == ["194 × 100 cm"] and tab.is_visible("Door")
  tab.click("The Corner")
  expect not tab.is_visible("Door")
}

test "a narrow first hall trims the block, after a reload and in a second tab too" {
  set_time_limit(120s)
  (tab, other) = (open_hallway(), open_hallway())
  enter(tab, "First hall", "90")
  enter(tab, "Door", "76")
  if each(false, true) { tab.reload() }
  for it in [tab, other, open_hallway()] {
    expect widths(it) == "90/76/120" and score(it) == 2830 and extent(it) == ["194 × 90 cm"]
    expect it.texts(css(".waste")) == ["850 trimmed, 4,820 shaved off"] and bars(it).sum() == 4820
    expect it.texts(css("#costliest > *")) == [
      "The costliest moment takes 270 cells",
      "The block is 70% of the way from the start to pose 1.",
    ]
  }
}

test "each set of widths has its own best, and starting over keeps the widths" {
  tab = open_hallway()
  enter(tab, "Across", "450")
  expect score(tab) == 3384 and records(tab) == ["Your best: 3,384 cells"]
  enter(tab, "Door", "76")
  expect pose(tab) == "450 110 45"
  expect score(tab) == 3238 and records(tab) == ["Your best: 3,238 cells"]
  tab.click("Start over")
  expect widths(tab) == "100/76/120"
  expect score(tab) == 3014 and records(tab) == ["Your best: 3,238 cells"]
  enter(tab, "Door", "80")
  expect score(tab) == 3148 and records(tab) == ["Your best: 3,384 cells"]
  tab.click("Undo")
  expect widths(tab) == "100/76/120" and score(tab) == 3014
  expect recent(tab) == ["100/80/120"]
  choose_recent(tab, "100/80/120")
  expect widths(tab) == "100/80/120" and score(tab) == 3384
  tab.click("Undo")
  expect widths(tab) == "100/76/120" and score(tab) == 3014
}

test "a typed width is rounded down and held in range, and the door narrows with its hall" {
  tab = open_hallway()
  for (field, typed, shown, cells) in [
    ("Door", "77.9", "100/76/120", 3014),
    ("Door", "140", "100/120/120", 3746),
    ("Last hall", "70", "100/70/70", 2285),
  ] {
    enter(tab, field, typed)
    expect widths(tab) == shown and score(tab) == cells
  }

  tab.click("Undo")
  expect widths(tab) == "100/120/120"
  tab.click("Redo")
  for typed in ["999", "wide", "", "NaN"] {
    enter(tab, "First hall", typed)
    expect widths(tab) == "150/70/70" and score(tab) == 2292
  }

  tab.click("Undo")
  expect widths(tab) == "100/70/70"
}

test "any number is held in range, however far out it is" {
  (typed, shown) = each(("1e99", "150"), ("-1e99", "60"), ("0", "60"), (" 99.99 ", "98"))
  tab = open_hallway()
  enter(tab, "First hall", typed)
  expect tab.value("First hall") == shown
}

test "a width steps by 2, and a step that can't be taken leaves nothing to undo" {
  tab = open_hallway()
  for button in ["First hall: two less", "Door: two more", "Last hall: two less"] {
    tab.click(button)
  }

  expect widths(tab) == "98/82/118"
  enter(tab, "Door", "118")
  tab.click("Door: two more")
  tab.click("Undo")
  expect widths(tab) == "98/82/118"
}

test "the floor plan shows the walls, and the whole block at the furthest finish" {
  tab = open_hallway()
  enter(tab, "First hall", "150")
  tab.type("Moment of the trip", "80")
  expect color_at(tab, 100.0, 195.0) != blueprint and color_at(tab, 100.0, 220.0) == blueprint
  expect color_at(tab, 420.0, 205.0) == "#7f9cc0" and color_at(tab, 420.0, 215.0) != "#7f9cc0"

  // The block's front is at 550.
  expect color_at(tab, 600.0, 557.0) == blueprint
}

test "a nudge is sought again for new widths, and moves no wall" {
  set_time_limit(120s)
  tab = open_hallway()
  wait_for_nudge(tab)
  enter(tab, "Door", "76")
  expect tab.is_disabled("Nudge it")
  wait_for_nudge(tab)
  promise = tab.texts(css("#nudge > strong"))[0]
  tab.click("Nudge it")
  expect widths(tab) == "100/76/120" and promise.ends_with(" gains {score(tab) - 3014} cells")
}

test "each way to work on a pose lists its hallway, in every tab" {
  set_time_limit(5m)
  (tab, other) = (open_hallway(), open_hallway())
  match each("field", "key", "drag", "add", "remove", "nudge") {
    "field" => enter(tab, "Turn", "46")
    "key" => tab.press_in(css("#stage"), "left")
    "drag" => drag(tab, (470.0, 110.0), (461.0, 110.0))
    "add" => tab.click("Add pose")
    "remove" => tab.click("Remove")
    else => {
      wait_for_nudge(tab)
      tab.click("Nudge it")
    }
  }

  expect recent(tab) == ["100/80/120"] and recent(other) == ["100/80/120"]
}

test "nothing else lists a hallway" {
  set_time_limit(120s)
  tab = open_tab("/")
  tab.click("Remove")
  tab.visit("/?plan=hallway-90-76-120_450.100.0_470.110.45_480.150.90")
  drag(tab, (470.0, 110.0), (470.0, 110.0))
  enter(tab, "Turn", "45.0")
  drag(tab, (100.0, 140.0), (100.0, 140.0))
  drag(tab, (410.0, 300.0), (420.0, 300.0))
  expect widths(tab) == "90/76/110"
  for button in ["Door: two less", "Start over", "Undo", "Bring it back"] { tab.click(button) }
  expect recent(tab).is_empty()
  tab.click("Recent hallways")
  expect tab.is_visible("Move a pose, and its hallway is listed here.")
}

test "a hallway that drops off the list keeps its record" {
  set_time_limit(120s)
  tab = open_hallway()
  enter(tab, "Across", "450")
  for _ in 0..6 {
    tab.click("Door: two more")
    tab.click("Turn: one more")
  }

  tab.reload()
  expect recent(tab) == [92, 90, 88, 86, 84, 82].map(door => "100/{door}/120")
  enter(tab, "Door", "80")
  tab.click("Bring it back")
  expect score(tab) == 3384
}

test "a hallway where only a link's route was changed offers the player's own best" {
  tab = open_tab(fine_hallway)
  tab.click("Turn: one more")
  choose_recent(tab, "100/100/100")
  expect score(tab) == 3732 and not is_from_link(tab)
}

test "the keys that work the list leave the route alone" {
  tab = open_hallway()
  tab.click("Turn: one more")
  tab.press_in("Recent hallways", "down")
  expect tab.is_visible("100/80/120")
  for key in ["down", "up", "left", "right", "a", "delete", "escape"] { tab.press(key) }
  expect pose(tab) == "470 110 46" and tab.is_visible("Pose 2 of 3")
  tab.press("ctrl+z")
  expect pose(tab) == "470 110 45" and recent(tab) == ["100/80/120"]
}
