// A route from a link stays from a link, and has a record of its own.
import test_tabs { css, open_blank_tab, open_tab }
import ../helpers {
  bars, bring_back_link, drag, enter, extent, hold, is_from_link, move_pose_1, open_hallway,
  point_at, recent, records, score, stars, wait_for_nudge, widths,
}
import ../samples { fine_hallway, fine_landing, fine_sofa, friends_hallway, older_save, two_halves }

with test_tabs

test "a change to a friend's route leaves the player's best and stars alone" {
  tab = open_tab("/")
  enter(tab, "Across", "460")
  enter(tab, "Down", "120")
  expect tab.is_visible("Your best: 4,088 cells")
  tab.visit(fine_sofa)
  expect records(tab) == ["Your best: 4,088 cells"]
  move_pose_1(tab, "368")
  expect score(tab) == 5385
  expect records(tab) == ["Your best: 4,088 cells", "Best from a link: 5,385 cells"]
  expect stars(tab, "The Corner") == "☆☆☆"
  move_pose_1(tab, "367")
  expect records(tab) == ["Your best: 4,088 cells", "Best from a link: 5,389 cells"]
  tab.click("Bring it back")
  expect score(tab) == 4088 and not is_from_link(tab)
}

test "however a route from a link is changed, it stays from a link and sets only that record" {
  set_time_limit(5m)
  tab = open_tab("/?plan=corner_372.100.0_422.156.45_480.208.90")
  match each("field", "button", "key", "drag", "add", "remove", "nudge") {
    "field" => enter(tab, "Turn", "46")
    "button" => tab.click("Down: one less")
    "key" => tab.press("left")
    "drag" => drag(tab, (422.0, 156.0), (425.0, 153.0))
    "add" => tab.click("Add pose")
    "remove" => tab.click("Remove")
    else => {
      wait_for_nudge(tab)
      tab.click("Nudge it")
    }
  }

  for it in [tab, open_tab("/")] {
    expect records(it)
      == ["Your best: 3,732 cells", "Best from a link: {score(tab).with_commas()} cells"]
    expect is_from_link(it) and stars(it, "The Corner") == "☆☆☆"
  }
}

test "a changed route is still from a link after its tab is closed" {
  first = open_tab(fine_sofa)
  move_pose_1(first, "368")
  first.close()
  tab = open_tab("/")
  expect score(tab) == 5385 and is_from_link(tab)
  move_pose_1(tab, "369")
  expect score(tab) == 5384
  expect records(tab) == ["Your best: 3,732 cells", "Best from a link: 5,385 cells"]
}

test "starting over makes the route the player's, and the best from a link comes back as a link's" {
  tab = open_tab(fine_sofa)
  move_pose_1(tab, "368")
  tab.click("Start over")
  expect score(tab) == 3732 and not is_from_link(tab)
  tab.click("Pose 2")
  enter(tab, "Across", "460")
  expect records(tab) == ["Your best: 3,913 cells", "Best from a link: 5,385 cells"]
  tab.click(bring_back_link)
  expect score(tab) == 5385 and is_from_link(tab)
  move_pose_1(tab, "367")
  expect records(tab) == ["Your best: 3,913 cells", "Best from a link: 5,389 cells"]
}

test "a route from a link with the player's very poses can be made theirs again, in every tab" {
  tab = open_tab("/?plan=corner_431.100.0_470.110.45_480.150.90")
  other = open_tab("/")
  move_pose_1(tab, "430")
  expect score(other) == 3732 and is_from_link(other)
  other.click(each("Start over", "Bring it back"))
  expect not is_from_link(tab) and tab.is_disabled("Undo")
  other.click("Undo")
  expect is_from_link(tab)
}

test "leaving a link's route doesn't replace an old best that now scores less than the first route" {
  tab = open_blank_tab()
  tab.store(:local, "progress", older_save(best: two_halves))
  tab.visit(fine_sofa)
  tab.click("Start over")
  expect score(tab) == 3732 and records(tab) == ["Your best: 2,131 cells"]
}

test "changing a width keeps a route from a link, and sets that record in the new hallway" {
  tab = open_tab(fine_hallway)
  expect is_from_link(tab) and score(tab) == 5389 and extent(tab) == ["320 × 100 cm"]
  expect records(tab) == ["Your best: 3,732 cells"]
  other = open_hallway()
  expect widths(other) == "100/80/120"
  enter(tab, "Last hall", "102")
  expect score(tab) == 5400 and widths(other) == "100/100/102" and is_from_link(other)
  expect records(tab) == ["Your best: 3,733 cells", "Best from a link: 5,400 cells"]
  enter(tab, "Last hall", "100")
  expect score(tab) == 5389
  expect records(tab) == ["Your best: 3,732 cells", "Best from a link: 5,389 cells"]

  tab.click("The Corner")
  expect records(tab) == ["Your best: 3,732 cells"] and stars(tab, "The Corner") == "☆☆☆"
  tab.click("Your Hallway")
  for _ in 0..3 { tab.click("Undo") }
  expect widths(tab) == "100/80/120" and not is_from_link(tab) and score(tab) == 3148
}

test "dragging a friend's door sets the record for links once it's let go, and lists no hallway" {
  set_time_limit(120s)
  tab = open_tab(friends_hallway)
  expect tab.has_text(css(".toast"), "This is a friend's sofa. Can you make it bigger?")
  expect tab.is_visible("Changes to this route get their own record.")
  expect score(tab) == 4309 and tab.address() == "/"

  hold(tab, 450.0, 155.0)
  point_at(tab, 454.0, 155.0)
  expect widths(tab) == "100/76/120" and score(tab) == 4080 and is_from_link(tab)
  expect records(tab) == ["Your best: 3,014 cells"]
  tab.pointer_up()
  expect widths(tab) == "100/76/120" and score(tab) == 4080 and is_from_link(tab)
  expect records(tab) == ["Your best: 3,014 cells", "Best from a link: 4,080 cells"]
  expect recent(tab).is_empty()

  tab.reload()
  expect tab.count(css(".toast")) == 0
  tab.click("Undo")
  expect widths(tab) == "100/80/120" and score(tab) == 3148 and not is_from_link(tab)
}

test "a friend's sofa can meet The Landing's three goals, and earns its tab no star" {
  set_time_limit(120s)
  tab = open_tab("/")
  tab.click("The Landing")
  expect tab.texts(css(".figures > *")) == ["3,696 cells", "1.478 m²", "4,804 shaved off"]
  heights = bars(tab)
  expect heights.size == 120 and heights.sum() == 4804

  tab.visit(fine_landing)
  expect score(tab) == 4881 and tab.texts(css(".earned")) == ["3,900", "4,500", "4,850"]
  expect stars(tab, "The Landing") == "☆☆☆"
  expect tab.texts(css("#costliest > *"))
    == ["The costliest moment takes 269 cells", "The block is leaving pose 1."]
}
