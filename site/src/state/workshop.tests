import test_tabs { open_blank_tab, open_tab }
import ../helpers { hold, is_from_link, pose }
import ../samples { older_save }

with test_tabs

test "work in another tab's corridor leaves this one's steps to undo" {
  (one, other) = (open_tab("/"), open_tab("/"))
  one.click("Remove")
  other.click("The Squeeze")
  other.click("Turn: one more")
  expect one.is_enabled("Undo")
  one.click("Undo")
  expect one.is_visible("Pose 2 of 3") and pose(other) == "470 110 46"
}

test "letting go of a pose doesn't put back a route that another tab has changed" {
  (one, other) = (open_tab("/"), open_tab("/"))
  hold(one, 430.0, 100.0)
  other.click("Turn: one more")
  one.pointer_up()
  expect pose(other) == "470 110 46"
}

test "another tab's edit that's only found while saving ends just that corridor's steps" {
  tab = open_tab("/")
  tab.click("Turn: one more")
  tab.click("The Squeeze")
  tab.store(:local, "progress", older_save(latest: "corner_400.100.0"), is_heard: false)
  tab.click("Turn: one more")
  expect tab.is_enabled("Undo")
  tab.click("The Corner")
  expect pose(tab) == "400 100 0" and tab.is_disabled("Undo")
}

test "work in Your Hallway is saved apart, where an older page can't save over it" {
  tab = open_tab("/")
  tab.click("Your Hallway")
  tab.click("Across: one less")
  expect tab.stored(:local, "progress") is none
  tab.store(:local, "progress", older_save())
  tab.reload()
  expect pose(tab) == "469 110 45" and tab.is_disabled("Bring it back")
}

test "a tab's corridor and link from before Your Hallway still open" {
  tab = open_blank_tab()
  tab.store(:session, "corridor", `"dogleg"`)
  tab.store(:session, "borrowed", `[["dogleg",{"poses":[{"x":320,"y":100,"angle":0}]}]]`)
  tab.visit("/")
  expect pose(tab) == "320 100 0" and is_from_link(tab)
}
