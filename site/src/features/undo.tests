// Undo and Redo, and the way back from a link's route to the player's own.
import test_tabs { BrowserTab, open_blank_tab, open_tab }
import ../helpers {
  bring_back_link, enter, is_from_link, move_pose_1, open_hallway, pose, recent, records, score,
  try_in, widths,
}
import ../samples { fine_dogleg, fine_sofa, friends_hallway, friends_sofa, older_save }

with test_tabs

test "each corridor has its own route, and its own steps to undo" {
  tab = open_tab("/")
  tab.click("Turn: one more")
  tab.click("The Squeeze")
  expect tab.is_disabled("Undo") and pose(tab) == "470 110 45"
  tab.click("The Corner")
  expect pose(tab) == "470 110 46" and tab.is_disabled("Redo")
  tab.click("Undo")
  expect pose(tab) == "470 110 45" and tab.is_disabled("Undo")
  tab.click("Redo")
  expect pose(tab) == "470 110 46"
}

test "opening a link can still be undone after a reload" {
  tab = open_tab("/")
  tab.click("Down: one less")
  tab.visit(friends_sofa)
  tab.reload()
  expect pose(tab) == "422 158 45" and tab.is_enabled("Undo")
  tab.click("Undo")
  expect pose(tab) == "470 109 45"
}

test "Undo and Redo restore whose a route was, and set no record" {
  tab = open_tab(fine_sofa)
  move_pose_1(tab, "368")
  for (button, cells, is_links) in [
    ("Undo", 5389, true), ("Undo", 3732, false), ("Redo", 5389, true), ("Redo", 5385, true),
  ] {
    tab.click(button)
    expect score(tab) == cells and is_from_link(tab) == is_links
    expect records(tab) == ["Your best: 3,732 cells", "Best from a link: 5,385 cells"]
  }
}

// The player's own route scores 2,207, and isn't their best.
fn open_link_over_unfinished_route() -> BrowserTab {
  tab = open_tab("/")
  enter(tab, "Down", "60")
  expect score(tab) == 2207
  tab.visit(fine_sofa)
  tab.click("Pose 2")
  tab
}

test "Undo goes back to the route that a link's replaced, after a reload" {
  tab = open_link_over_unfinished_route()
  enter(tab, "Turn", "41")
  tab.reload()
  expect score(tab) == 5379
  tab.click("Undo")
  expect score(tab) == 2207 and not is_from_link(tab) and tab.is_disabled("Undo")
  expect records(tab) == ["Your best: 3,732 cells", "Best from a link: 5,379 cells"]
  tab.click("Redo")
  expect score(tab) == 5379 and is_from_link(tab) and tab.is_disabled("Redo")
}

// After just 1,000 changes, the oldest step that's left is the link as it was opened.
test "Undo goes back to that route after more changes than it keeps" {
  set_time_limit(10m)
  tab = open_link_over_unfinished_route()
  for change in 0..each(1000, 1100) {
    tab.press(if change % 2 == 0 { "e" } else { "q" })
  }

  for _ in 0..1000 { tab.press("ctrl+z") }
  expect score(tab) == 5389 and is_from_link(tab)
  tab.click("Undo")
  expect score(tab) == 2207 and not is_from_link(tab) and tab.is_disabled("Undo")
  for cells in [5389, 5379, 5389] {
    tab.click("Redo")
    expect score(tab) == cells and is_from_link(tab)
  }
}

test "either tab can go back to a route that a link's was carried over" {
  one = open_tab("/")
  one.click("The Squeeze")
  enter(one, "Down", "60")
  expect score(one) == 1129
  other = open_tab(fine_sofa)
  try_in(other, "The Squeeze")
  expect score(other) == 3049
  other.reload()
  each(one, other).click("Undo")
  for tab in [one, other] {
    expect score(tab) == 1129 and not is_from_link(tab)
    expect records(tab) == ["Your best: 2,303 cells", "Best from a link: 3,049 cells"]
  }
}

test "a route comes back to Your Hallway with its widths, and lists no hallway" {
  first = open_hallway()
  for (field, number) in [("First hall", "90"), ("Door", "76"), ("Down", "60")] {
    enter(first, field, number)
  }

  expect score(first) == 1546
  first.visit(friends_hallway)
  enter(first, "Last hall", "118")
  expect score(first) == 4309
  first.close()
  tab = open_hallway()
  tab.click("Undo")
  expect widths(tab) == "90/76/120" and score(tab) == 1546 and not is_from_link(tab)
  expect records(tab) == ["Your best: 2,830 cells"] and recent(tab) == ["90/76/120"]
}

test "a link's route keeps the route that it really replaced, even one that this tab hadn't heard of" {
  tab = open_tab(fine_sofa)
  tab.store(:local, "progress", older_save(latest: "corner_400.100.0"), is_heard: false)
  tab.click("Turn: one more")
  tab.click("Undo")
  expect pose(tab) == "400 100 0" and not is_from_link(tab) and tab.is_disabled("Undo")
}

test "an older save whose route is from a link has none to go back to, until it replaces one" {
  tab = open_blank_tab()
  tab.store(:local, "progress", older_save(latest: "corner_400.100.0", is_from_link: true))
  tab.visit("/")
  expect is_from_link(tab) and tab.is_disabled("Undo")
  for button in ["Turn: one more", "Start over", "Undo"] { tab.click(button) }
  tab.reload()
  expect pose(tab) == "400 100 1" and is_from_link(tab) and tab.is_disabled("Undo")
  for button in ["Start over", "Down: one more", bring_back_link] { tab.click(button) }
  tab.reload()
  tab.click("Undo")
  expect pose(tab) == "470 111 45" and not is_from_link(tab)
}

test "each corridor keeps the route that a link's replaced there" {
  set_time_limit(120s)
  tab = open_tab("/")
  enter(tab, "Down", "60")
  tab.click("The Dogleg")
  tab.click("Pose 3")
  enter(tab, "Down", "300")
  expect score(tab) == 2979
  for (address, cells) in [(fine_dogleg, 3894), (fine_sofa, 5371)] {
    tab.visit(address)
    tab.click("Turn: one more")
    expect score(tab) == cells
  }

  tab.reload()
  tab.click("Undo")
  expect score(tab) == 2207 and not is_from_link(tab)
  tab.click("The Dogleg")
  expect score(tab) == 3894 and is_from_link(tab)
  tab.click("Undo")
  expect score(tab) == 2979 and not is_from_link(tab)
}
