import test_tabs { css, open_blank_tab, open_tab }
import ../helpers { enter, pose, score }

with test_tabs

test "the route, the fabric and the best sofa outlast a reload" {
  tab = open_tab("/")
  tab.click("The Squeeze")
  tab.click("Moss")
  first = score(tab)
  enter(tab, "Down", "130")
  best = score(tab)
  expect best > first and tab.is_disabled("Bring it back")
  enter(tab, "Down", "90")
  tab.reload()
  expect pose(tab) == "470 90 45" and tab.attribute("Moss", "aria-pressed") == "true"
  expect tab.is_visible("Your best: {best.with_commas()} cells")
  tab.click("Bring it back")
  expect pose(tab) == "470 130 45" and score(tab) == best
}

test "two tabs keep each other's work" {
  (one, other) = (open_tab("/"), open_tab("/"))
  other.click("The Squeeze")
  enter(one, "Down", "120")
  enter(other, "Down", "130")
  expect pose(one) == "470 120 45"
  other.click("The Corner")
  enter(other, "Across", "460")
  expect pose(one) == "460 120 45" and one.is_disabled("Undo")
}

test "the page works with a damaged save, and with no room for a new one" {
  tab = open_blank_tab()
  tab.store(:local, "progress", `{"latest":{"corner":{"poses":[]}}}`)
  tab.visit("/")
  expect tab.is_visible("Pose 2 of 3")
  tab.set_storage_full(true)
  enter(tab, "Down", "120")
  enter(tab, "Across", "460")
  expect pose(tab) == "460 120 45"
}
