import test_tabs { css, open_tab, wait }
import ../helpers { enter, fine_sofa, is_from_link, point_at, pose, records, score, slide_a_square }

with test_tabs

test "a friend who opens the link gets the same sofa, and keeps their changes to it" {
  tab = open_tab("/")
  slide_a_square(tab)
  tab.click("Share")
  expect (tab.copied() else "").ends_with("/?plan=dogleg_320.100.0_320.380.0")
  friend = open_tab("/?plan=dogleg_320.100.0_320.380.0", browser: "phone")
  expect score(friend) == 2500
  friend.click("Down: one more")
  friend.reload()
  expect pose(friend) == "320 381 0"
}

test "opening a link doesn't cost a player their route or their best" {
  tab = open_tab("/")
  tab.click("Down: one more")
  best = "Your best: {score(tab).with_commas()} cells"
  tab.visit("/?plan=corner_372.100.0_422.158.45_480.208.90")
  expect pose(tab) == "422 158 45" and tab.is_visible(best)
  tab.click("Undo")
  expect pose(tab) == "470 111 45"
}

test "a damaged link is explained" {
  tab = open_tab("/?plan=corner_372.100")
  expect tab.has_text(css(".toast"), "That link is damaged") and pose(tab) == "470 110 45"
}

test "a player's route outlasts a look at a link in another tab" {
  tab = open_tab("/")
  tab.click("Down: one less")
  look = open_tab("/?plan=corner_372.100.0_422.158.45_480.208.90")
  expect pose(look) == "422 158 45"
  look.close()
  expect pose(tab) == "470 109 45" and tab.is_enabled("Undo")
  expect pose(open_tab("/")) == "470 109 45"
}

test "opening a link can still be undone after a reload" {
  tab = open_tab("/")
  tab.click("Down: one less")
  tab.visit("/?plan=corner_372.100.0_422.158.45_480.208.90")
  tab.reload()
  expect pose(tab) == "422 158 45" and tab.is_enabled("Undo")
  tab.click("Undo")
  expect pose(tab) == "470 109 45"
}

test "a change to a friend's route leaves the player's best and stars alone" {
  tab = open_tab("/")
  enter(tab, "Across", "460")
  enter(tab, "Down", "120")
  expect tab.is_visible("Your best: 4,088 cells")
  tab.visit(fine_sofa)
  tab.click("Pose 1")
  enter(tab, "Across", "368")
  expect score(tab) == 5385 and tab.is_visible("Your best: 4,088 cells")
  expect tab.texts(css(".corridor small"))[0] == "☆☆☆"
}

test "however a route from a link is changed, it stays from a link and sets only that record" {
  set_time_limit(5m)
  tab = open_tab("/?plan=corner_372.100.0_422.158.45_480.208.90")
  match each("field", "button", "key", "drag", "add", "remove", "nudge") {
    "field" => enter(tab, "Turn", "46")
    "button" => tab.click("Down: one less")
    "key" => tab.press("left")
    "drag" => {
      point_at(tab, 422.0, 158.0)
      tab.pointer_down()
      point_at(tab, 425.0, 155.0)
      tab.pointer_up()
    }
    "add" => tab.click("Add pose")
    "remove" => tab.click("Remove")
    else => {
      wait(1s)
      tab.click("Nudge it")
    }
  }

  for it in [tab, open_tab("/")] {
    expect records(it)
      == ["Your best: 3,732 cells", "Best from a link: {score(tab).with_commas()} cells"]
    expect is_from_link(it) and it.texts(css(".corridor small"))[0] == "☆☆☆"
  }
}
