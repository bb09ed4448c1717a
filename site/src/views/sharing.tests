import test_tabs { BrowserTab, css, open_blank_tab, open_tab }
import ../helpers {
  bring_back_link, drag, enter, is_from_link, move_pose_1, pose, records, score, slide_a_square,
  stars, wait_for_nudge,
}
import ../samples {
  fine_sofa, friends_sofa, narrow_hallway, narrowest_hallway, older_save, two_halves,
}

with test_tabs

test "a friend who opens the link gets the same sofa, and keeps their changes to it" {
  tab = open_tab("/")
  slide_a_square(tab)
  tab.click("Share")
  expect (tab.copied() else "").ends_with("/?plan=dogleg_320.100.0_320.380.0")
  friend = open_tab("/?plan=dogleg_320.100.0_320.380.0", browser: "phone")
  expect score(friend) == 2500
  friend.click("Down: one more")
  friend.reload()
  expect pose(friend) == "320 381 0"
}

test "opening a link doesn't cost a player their route or their best" {
  tab = open_tab("/")
  tab.click("Down: one more")
  best = "Your best: {score(tab).with_commas()} cells"
  tab.visit(friends_sofa)
  expect pose(tab) == "422 158 45" and tab.is_visible(best)
  tab.click("Undo")
  expect pose(tab) == "470 111 45"
}

test "a damaged link is explained" {
  tab = open_tab("/?plan=corner_372.100")
  expect tab.has_text(css(".toast"), "That link is damaged") and pose(tab) == "470 110 45"
}

const nothing_changed = "That link is damaged, so nothing has changed."

test "a damaged link doesn't call a friend's sofa the player's own" {
  tab = open_tab(fine_sofa)
  tab.visit("/?plan=corner_367.100")
  expect tab.has_text(css(".toast"), nothing_changed) and score(tab) == 5389 and is_from_link(tab)
  tab.click("Undo")
  expect score(tab) == 3732
  fresh = open_tab("/?plan=corner_367.100", browser: "other")
  expect fresh.has_text(css(".toast"), nothing_changed) and score(fresh) == 3732
}

fn all_kept(tab: BrowserTab) -> List<Text?> {
  tab.stored_keys(:local).map(key => tab.stored(:local, key))
    + tab.stored_keys(:session).map(key => tab.stored(:session, key))
}

test "whatever is on show, any damaged link says that nothing has changed, and nothing has" {
  set_time_limit(120s)
  tab = open_tab(each("/", fine_sofa, "/?plan=hallway-90-76-120_430.100.0"))
  if each(false, true) { tab.click("Turn: one more") }
  before = (score(tab), is_from_link(tab), all_kept(tab))
  for code in [
    "", "corner", "squeeze_1.2", "attic_1.2.3", "dogleg_641.0.0", "hallway-1-2-3_1.2.3",
  ] {
    tab.visit("/?plan={code}")
    expect tab.texts(css(".toast")) == ["{nothing_changed} ×"]
    expect (score(tab), is_from_link(tab), all_kept(tab)) == before
  }
}

test "a player's route outlasts a look at a link in another tab" {
  tab = open_tab("/")
  tab.click("Down: one less")
  look = open_tab(friends_sofa)
  expect pose(look) == "422 158 45"
  look.close()
  expect pose(tab) == "470 109 45" and tab.is_enabled("Undo")
  expect pose(open_tab("/")) == "470 109 45"
}

test "a change to a friend's route leaves the player's best and stars alone" {
  tab = open_tab("/")
  enter(tab, "Across", "460")
  enter(tab, "Down", "120")
  expect tab.is_visible("Your best: 4,088 cells")
  tab.visit(fine_sofa)
  expect records(tab) == ["Your best: 4,088 cells"]
  move_pose_1(tab, "368")
  expect score(tab) == 5385
  expect records(tab) == ["Your best: 4,088 cells", "Best from a link: 5,385 cells"]
  expect stars(tab, "The Corner") == "☆☆☆"
  move_pose_1(tab, "367")
  expect records(tab) == ["Your best: 4,088 cells", "Best from a link: 5,389 cells"]
  tab.click("Bring it back")
  expect score(tab) == 4088 and not is_from_link(tab)
}

test "however a route from a link is changed, it stays from a link and sets only that record" {
  set_time_limit(5m)
  tab = open_tab("/?plan=corner_372.100.0_422.156.45_480.208.90")
  match each("field", "button", "key", "drag", "add", "remove", "nudge") {
    "field" => enter(tab, "Turn", "46")
    "button" => tab.click("Down: one less")
    "key" => tab.press("left")
    "drag" => drag(tab, (422.0, 156.0), (425.0, 153.0))
    "add" => tab.click("Add pose")
    "remove" => tab.click("Remove")
    else => {
      wait_for_nudge(tab)
      tab.click("Nudge it")
    }
  }

  for it in [tab, open_tab("/")] {
    expect records(it)
      == ["Your best: 3,732 cells", "Best from a link: {score(tab).with_commas()} cells"]
    expect is_from_link(it) and stars(it, "The Corner") == "☆☆☆"
  }
}

test "a changed route is still from a link after its tab is closed" {
  first = open_tab(fine_sofa)
  move_pose_1(first, "368")
  first.close()
  tab = open_tab("/")
  expect score(tab) == 5385 and is_from_link(tab)
  move_pose_1(tab, "369")
  expect score(tab) == 5384
  expect records(tab) == ["Your best: 3,732 cells", "Best from a link: 5,385 cells"]
}

test "starting over makes the route the player's, and the best from a link comes back as a link's" {
  tab = open_tab(fine_sofa)
  move_pose_1(tab, "368")
  tab.click("Start over")
  expect score(tab) == 3732 and not is_from_link(tab)
  tab.click("Pose 2")
  enter(tab, "Across", "460")
  expect records(tab) == ["Your best: 3,913 cells", "Best from a link: 5,385 cells"]
  tab.click(bring_back_link)
  expect score(tab) == 5385 and is_from_link(tab)
  move_pose_1(tab, "367")
  expect records(tab) == ["Your best: 3,913 cells", "Best from a link: 5,389 cells"]
}

test "a route from a link with the player's very poses can be made theirs again, in every tab" {
  tab = open_tab("/?plan=corner_431.100.0_470.110.45_480.150.90")
  other = open_tab("/")
  move_pose_1(tab, "430")
  expect score(other) == 3732 and is_from_link(other)
  other.click(each("Start over", "Bring it back"))
  expect not is_from_link(tab) and tab.is_disabled("Undo")
  other.click("Undo")
  expect is_from_link(tab)
}

test "a link to the route that's on show changes nothing" {
  tab = open_tab("/?plan=corner_430.100.0_470.110.45_480.150.90")
  expect not is_from_link(tab) and tab.is_disabled("Undo") and tab.count(css(".toast")) == 0
  enter(tab, "Across", "460")
  expect records(tab) == ["Your best: 3,913 cells"]
}

test "leaving a link's route doesn't replace an old best that now scores less than the first route" {
  tab = open_blank_tab()
  tab.store(:local, "progress", older_save(best: two_halves))
  tab.visit(fine_sofa)
  tab.click("Start over")
  expect score(tab) == 3732 and records(tab) == ["Your best: 2,131 cells"]
}

test "Your Hallway begins at 100, 80 and 120 with no stars, and its link carries the widths" {
  tab = open_tab("/")
  tab.click("Your Hallway")
  expect score(tab) == 3148 and records(tab) == ["Your best: 3,148 cells"]
  expect tab.texts(css(".waste")) == ["5,352 shaved off"] and tab.count(css(".goals")) == 0
  tab.click("Share")
  expect (tab.copied() else "").ends_with(
    "/?plan=hallway-100-80-120_430.100.0_470.110.45_480.150.90"
  )
}

test "a link with the poses on show but other widths is from a link, in that tab alone" {
  tab = open_tab(narrowest_hallway)
  other = open_tab("/")
  other.click("Your Hallway")
  tab.reload()
  expect is_from_link(tab) and score(tab) == 1598
  expect not is_from_link(other) and score(other) == 3148
  tab.click("Undo")
  expect not is_from_link(tab) and score(tab) == 3148
}

test "a link whose widths couldn't be set is damaged, and changes nothing" {
  damaged = each("91-80-120", "58-60-60", "100-122-120", "100-80-152", "100-80")
  tab = open_tab("/?plan=hallway-{damaged}_430.100.0_470.110.45_480.150.90")
  expect tab.has_text(css(".toast"), "That link is damaged") and score(tab) == 3732
  tab.click("Your Hallway")
  expect score(tab) == 3148 and not is_from_link(tab) and tab.is_disabled("Undo")
}

test "a link to another hallway takes the place of the last one" {
  tab = open_tab(narrowest_hallway)
  tab.visit(narrow_hallway)
  expect score(tab) == 2830
  tab.click("Undo")
  expect score(tab) == 1598 and is_from_link(tab)
  tab.click("Undo")
  expect score(tab) == 3148 and not is_from_link(tab)
}
