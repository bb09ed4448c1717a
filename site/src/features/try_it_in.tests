// "Try it in…" carries a route to another corridor that turns the same bend.
import test_tabs { BrowserTab, css, open_tab }
import ../helpers {
  all_stars, chosen_corridor, enter, extent, is_from_link, open_hallway, pose, pose_count, recent,
  records, score, try_in, widths,
}
import ../samples { narrow_hallway }

with test_tabs

fn poses(tab: BrowserTab) -> List<Text> {
  List.filled_by(pose_count(tab), index => {
    tab.click("Pose {index + 1}")
    pose(tab)
  })
}

fn type_poses(tab: BrowserTab, typed: [Text]) {
  for index, numbers in typed {
    tab.click("Pose {index + 1}")
    for at, number in numbers.words().list() { enter(tab, ["Across", "Down", "Turn"][at], number) }
  }
}

test "each corridor with the same bend offers the other two, and the rest have no menu" {
  tab = open_tab("/")
  for (corridor, first, second) in [
    ("The Corner", "The Squeeze", "Your Hallway"),
    ("The Squeeze", "The Corner", "Your Hallway"),
    ("Your Hallway", "The Corner", "The Squeeze"),
  ] {
    tab.click(corridor)
    tab.click("Try it in…")
    expect tab.texts(css("[role=menuitem]")) == [first, second]
    tab.press("escape")
  }

  for corridor in ["The Dogleg", "The Landing"] {
    tab.click(corridor)
    expect not tab.is_visible("Try it in…")
  }
}

test "a route that's tried in Your Hallway is saved, shared, listed and one step to undo" {
  set_time_limit(120s)
  (tab, other) = (open_tab("/"), open_hallway())
  route: List<Text> = ["405 100 0", "428 153 31", "480 206 90"]
  type_poses(tab, route)
  expect score(tab) == 5190
  try_in(tab, "Your Hallway")
  for it in [tab, other] {
    expect chosen_corridor(it) == "Your Hallway"
      and poses(it) == route
      and widths(it) == "100/80/120"
    expect score(it) == 4309 and records(it) == ["Your best: 4,309 cells"]
    expect extent(it) == ["278 × 100 cm"] and recent(it) == ["100/80/120"]
  }

  tab.click("Undo")
  expect chosen_corridor(tab) == "Your Hallway" and tab.is_disabled("Undo")
  expect score(tab) == 3148 and records(tab) == ["Your best: 4,309 cells"]
  tab.click("Redo")
  tab.reload()
  expect score(tab) == 4309
  tab.click("The Corner")
  expect score(tab) == 5190
}

test "a route earns stars in each corridor that it's carried on to" {
  set_time_limit(120s)
  tab = open_hallway()
  type_poses(tab, ["404 116 8", "435 156 45", "480 184 90"])
  try_in(tab, "The Squeeze")
  expect score(tab) == 3261 and records(tab) == ["Your best: 3,261 cells"]
  expect all_stars(tab)[..2] == ["☆☆☆", "★★☆"]
  try_in(tab, "The Corner")
  expect score(tab) == 4586 and records(tab) == ["Your best: 4,586 cells"]
  expect all_stars(tab)[..2] == ["★☆☆", "★★☆"]
  tab.click("The Squeeze")
  tab.click("Undo")
  expect score(tab) == 2303
  tab.click("The Corner")
  expect score(tab) == 4586
}

test "Your Hallway keeps its widths for a route that's tried there" {
  tab = open_hallway()
  enter(tab, "First hall", "90")
  enter(tab, "Door", "76")
  tab.click("The Squeeze")
  try_in(tab, "Your Hallway")
  expect widths(tab) == "90/76/120" and recent(tab) == ["90/76/120"]
  expect score(tab) == 2852 and records(tab) == ["Your best: 2,852 cells"]
  expect tab.texts(css(".waste")) == ["850 trimmed, 4,798 shaved off"]
}

test "a worse route is tried too, and each corridor keeps its best and its steps to undo" {
  tab = open_tab("/")
  tab.click("The Squeeze")
  tab.click("Remove")
  expect score(tab) == 2948 and all_stars(tab)[..2] == ["☆☆☆", "★☆☆"]
  tab.click("The Corner")
  tab.click("Pose 3")
  tab.click("Remove")
  expect score(tab) == 3226
  try_in(tab, "The Squeeze")
  expect poses(tab) == ["430 100 0", "470 110 45"] and score(tab) == 1788
  expect records(tab) == ["Your best: 2,948 cells"] and all_stars(tab)[..2] == ["☆☆☆", "★☆☆"]
  tab.click("Undo")
  expect score(tab) == 2948
  tab.click("The Corner")
  tab.click("Undo")
  expect score(tab) == 3732
}

test "a corridor that has those poses already just opens" {
  tab = open_tab("/")
  try_in(tab, "Your Hallway")
  expect chosen_corridor(tab) == "Your Hallway" and score(tab) == 3148 and tab.is_disabled("Undo")
  expect recent(tab).is_empty() and tab.stored(:local, "hallway") is none
}

test "a route is tried with the keyboard alone, and no key moves a pose" {
  tab = open_tab("/")
  tab.press_in("Turn: one more", "tab")
  tab.press(each("enter", "space", "down", "up"))
  for key in ["down", "up", "left", "right", "q", "e", "a", "delete", "home", "enter"] {
    tab.press(key)
  }

  expect chosen_corridor(tab) == "The Squeeze" and tab.is_focused("Try it in…")
  expect score(tab) == 2285 and records(tab) == ["Your best: 2,303 cells"]
  tab.press("ctrl+z")
  expect score(tab) == 2303 and tab.is_disabled("Undo")
  tab.click("The Corner")
  expect score(tab) == 3732 and tab.is_disabled("Undo")
}

test "a number that's left in a field is entered before the route is carried" {
  tab = open_tab("/")
  tab.type("Turn", "50")
  try_in(tab, "The Squeeze")
  expect pose(tab) == "470 110 50"
  tab.click("The Corner")
  expect pose(tab) == "470 110 50"
}

test "trying a route stops the trip at its middle pose, as opening a corridor does" {
  tab = open_tab("/")
  for _ in 0..6 { tab.click("Add pose") }
  tab.click("Play")
  try_in(tab, "The Squeeze")
  expect tab.is_visible("Pose 5 of 9") and tab.is_visible("Play")
}

// This route would earn two stars in The Squeeze.
const good_everywhere = "/?plan=corner_404.116.8_435.156.45_480.184.90"

test "a link's route is still from a link in another corridor, and sets only that record" {
  tab = open_tab(good_everywhere)
  try_in(tab, "The Squeeze")
  tab.reload()
  expect is_from_link(tab) and score(tab) == 3261
  expect records(tab) == ["Your best: 2,303 cells", "Best from a link: 3,261 cells"]
  expect all_stars(tab).all(it => it == "☆☆☆")

  // In The Corner it's still only a link that has been opened.
  tab.click("The Corner")
  expect is_from_link(tab) and score(tab) == 4586 and records(tab) == ["Your best: 3,732 cells"]
  expect score(open_tab("/")) == 3732
  tab.click("Undo")
  expect not is_from_link(tab) and score(tab) == 3732
}

test "a player's own route sets their best in a link's hallway, and Undo brings the link back" {
  tab = open_tab(narrow_hallway)
  tab.click("The Squeeze")
  try_in(tab, "Your Hallway")
  expect not is_from_link(tab) and score(tab) == 2852 and recent(tab) == ["90/76/120"]
  expect records(tab) == ["Your best: 2,852 cells"]
  tab.click("Undo")
  expect is_from_link(tab) and score(tab) == 2830
  tab.click("Undo")
  expect not is_from_link(tab) and score(tab) == 3148
}

test "the same poses from a link don't replace a player's own" {
  tab = open_tab(narrow_hallway)
  try_in(tab, "The Corner")
  expect not is_from_link(tab) and records(tab) == ["Your best: 3,732 cells"]
  expect tab.is_disabled("Undo")

  // Nor do their own replace the link's.
  try_in(tab, "Your Hallway")
  expect is_from_link(tab) and score(tab) == 2830 and recent(tab).is_empty()
}
