import test_tabs { BrowserTab, css, open_tab }
import ../helpers { enter, is_from_link, pose, records, score, slide_a_square }
import ../samples { fine_sofa, friends_sofa, narrow_hallway, narrowest_hallway }

with test_tabs

test "a friend who opens the link gets the same sofa, and keeps their changes to it" {
  tab = open_tab("/")
  slide_a_square(tab)
  tab.click("Share")
  expect (tab.copied() else "").ends_with("/?plan=dogleg_320.100.0_320.380.0")
  friend = open_tab("/?plan=dogleg_320.100.0_320.380.0", browser: "phone")
  expect score(friend) == 2500
  friend.click("Down: one more")
  friend.reload()
  expect pose(friend) == "320 381 0"
}

test "opening a link doesn't cost a player their route or their best" {
  tab = open_tab("/")
  tab.click("Down: one more")
  best = "Your best: {score(tab).with_commas()} cells"
  tab.visit(friends_sofa)
  expect pose(tab) == "422 158 45" and tab.is_visible(best)
  tab.click("Undo")
  expect pose(tab) == "470 111 45"
}

test "a player's route outlasts a look at a link in another tab" {
  tab = open_tab("/")
  tab.click("Down: one less")
  look = open_tab(friends_sofa)
  expect pose(look) == "422 158 45"
  look.close()
  expect pose(tab) == "470 109 45" and tab.is_enabled("Undo")
  expect pose(open_tab("/")) == "470 109 45"
}

test "a link to the route that's on show changes nothing" {
  tab = open_tab("/?plan=corner_430.100.0_470.110.45_480.150.90")
  expect not is_from_link(tab) and tab.is_disabled("Undo") and tab.count(css(".toast")) == 0
  enter(tab, "Across", "460")
  expect records(tab) == ["Your best: 3,913 cells"]
}

test "a link with the poses on show but other widths is from a link, in that tab alone" {
  tab = open_tab(narrowest_hallway)
  other = open_tab("/")
  other.click("Your Hallway")
  tab.reload()
  expect is_from_link(tab) and score(tab) == 1598
  expect not is_from_link(other) and score(other) == 3148
  tab.click("Undo")
  expect not is_from_link(tab) and score(tab) == 3148
}

test "a link to another hallway takes the place of the last one" {
  tab = open_tab(narrowest_hallway)
  tab.visit(narrow_hallway)
  expect score(tab) == 2830
  tab.click("Undo")
  expect score(tab) == 1598 and is_from_link(tab)
  tab.click("Undo")
  expect score(tab) == 3148 and not is_from_link(tab)
}

const nothing_changed = "That link is damaged, so nothing has changed."

test "a damaged link doesn't call a friend's sofa the player's own" {
  tab = open_tab(fine_sofa)
  tab.visit("/?plan=corner_367.100")
  expect tab.has_text(css(".toast"), nothing_changed) and score(tab) == 5389 and is_from_link(tab)
  tab.click("Undo")
  expect score(tab) == 3732
  fresh = open_tab("/?plan=corner_367.100", browser: "other")
  expect fresh.has_text(css(".toast"), nothing_changed) and score(fresh) == 3732
}

fn all_kept(tab: BrowserTab) -> List<Text?> {
  tab.stored_keys(:local).map(key => tab.stored(:local, key))
    + tab.stored_keys(:session).map(key => tab.stored(:session, key))
}

test "whatever is on show, any damaged link says that nothing has changed, and nothing has" {
  set_time_limit(120s)
  tab = open_tab(each("/", fine_sofa, "/?plan=hallway-90-76-120_430.100.0"))
  if each(false, true) { tab.click("Turn: one more") }
  before = (score(tab), is_from_link(tab), all_kept(tab))
  for code in [
    "", "corner", "squeeze_1.2", "attic_1.2.3", "dogleg_641.0.0", "hallway-1-2-3_1.2.3",
  ] {
    tab.visit("/?plan={code}")
    expect tab.texts(css(".toast")) == ["{nothing_changed} ×"]
    expect (score(tab), is_from_link(tab), all_kept(tab)) == before
  }
}

test "a link whose widths couldn't be set is damaged, and changes nothing" {
  damaged = each("91-80-120", "58-60-60", "100-122-120", "100-80-152", "100-80")
  tab = open_tab("/?plan=hallway-{damaged}_430.100.0_470.110.45_480.150.90")
  expect tab.has_text(css(".toast"), "That link is damaged") and score(tab) == 3732
  tab.click("Your Hallway")
  expect score(tab) == 3148 and not is_from_link(tab) and tab.is_disabled("Undo")
}
