import test_tabs { BrowserTab, css }
import ../helpers { enter, open_hallway, pose, score }

with test_tabs

fn pose_count(tab: BrowserTab) -> Int { tab.count(css(".stops button")) }

test "Ctrl+Z in a field undoes the last step, or else its own typing, and no other field's" {
  tab = open_hallway()
  enter(tab, "Door", "70")
  expect score(tab) == 2804
  tab.click("Add pose")
  expect score(tab) == 2800
  tab.click("Across")
  tab.press("ctrl+z")
  expect pose_count(tab) == 3 and tab.value("Door") == "70" and score(tab) == 2804
  tab.click("Across")
  tab.press("ctrl+shift+z")
  expect pose_count(tab) == 4 and score(tab) == 2800
  before = pose(tab)
  tab.type("Across", "999")
  tab.press("ctrl+z")
  tab.press("tab")
  expect pose(tab) == before and pose_count(tab) == 4 and score(tab) == 2800
}
