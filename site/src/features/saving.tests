// What's saved in the browser: across reloads, from older pages, and between tabs.
import test_tabs { css, open_blank_tab, open_tab }
import ../helpers {
  all_stars, chosen_corridor, enter, hold, is_from_link, open_hallway, point_at, pose, records,
  score, widths,
}
import ../samples {
  fine_squeeze, friends_hallway, hooked_sofa, just_one_star, older_save, two_halves,
}

with test_tabs

test "the route, the fabric and the best sofa outlast a reload" {
  tab = open_tab("/")
  tab.click("The Squeeze")
  tab.click("Moss")
  first = score(tab)
  enter(tab, "Down", "130")
  best = score(tab)
  expect best > first and tab.is_disabled("Bring it back")
  enter(tab, "Down", "90")
  tab.reload()
  expect pose(tab) == "470 90 45" and tab.attribute("Moss", "aria-pressed") == "true"
  expect tab.is_visible("Your best: {best.with_commas()} cells")
  tab.click("Bring it back")
  expect pose(tab) == "470 130 45" and score(tab) == best
}

// This is the very text that's in players' browsers, so it isn't built by any helper.
const hallway_save = `{"latest":[["hallway",{"poses":[{"x":405,"y":100,"angle":0},`
  + `{"x":428,"y":153,"angle":31},{"x":480,"y":206,"angle":90}]}]],"best":[],`
  + `"latest_from_link":["hallway"],`
  + `"link_best":[[{"hallway":{"first_hall":100,"door":80,"last_hall":118}},`
  + `{"poses":[{"x":405,"y":100,"angle":0},{"x":428,"y":153,"angle":31},`
  + `{"x":480,"y":206,"angle":90}]}]],"widths":{"first_hall":100,"door":80,"last_hall":118},`
  + `"replaced":[["hallway",{"poses":[{"x":430,"y":100,"angle":0},{"x":470,"y":60,"angle":45},`
  + `{"x":480,"y":150,"angle":90}]}]],"replaced_widths":{"first_hall":90,"door":76,"last_hall":120}}`

test "a save is written in just this form, and opens in a browser that has nothing else" {
  set_time_limit(120s)
  tab = open_hallway()
  for (field, number) in [("First hall", "90"), ("Door", "76"), ("Down", "60")] {
    enter(tab, field, number)
  }

  tab.visit(friends_hallway)
  enter(tab, "Last hall", "118")
  expect tab.stored(:local, "hallway") == hallway_save

  fresh = open_blank_tab(browser: "other")
  fresh.store(:local, "hallway", hallway_save)
  fresh.visit("/")
  fresh.click("Your Hallway")
  expect widths(fresh) == "100/80/118" and score(fresh) == 4309 and is_from_link(fresh)
  expect records(fresh)[1] == "Best from a link: 4,309 cells"
  fresh.click("Undo")
  expect widths(fresh) == "90/76/120" and score(fresh) == 1546 and not is_from_link(fresh)
}

test "the page works with a damaged save, and with no room for a new one" {
  tab = open_blank_tab()
  tab.store(:local, "progress", `{"latest":{"corner":{"poses":[]}}}`)
  tab.visit("/")
  expect tab.is_visible("Pose 2 of 3")
  tab.set_storage_full(true)
  enter(tab, "Down", "120")
  enter(tab, "Across", "460")
  expect pose(tab) == "460 120 45"
}

test "routes that were saved with a hook keep their poses, and are scored without it" {
  tab = open_blank_tab()
  tab.store(:local, "progress", older_save(latest: hooked_sofa, best: fine_squeeze))
  tab.visit("/")
  tab.click("The Squeeze")
  expect score(tab) == 3207 and pose(tab) == "470 175 35" and not is_from_link(tab)
  expect tab.texts(css(".earned")) == ["2,800", "3,200"]
  expect records(tab) == ["Your best: 3,269 cells"]
  expect all_stars(tab) == ["☆☆☆", "★★★", "☆☆☆", "☆☆☆"]

  tab.click("Bring it back")
  expect score(tab) == 3269 and tab.texts(css(".earned")) == ["2,800", "3,200", "3,265"]
  for index, saved in ["439 123 10", "453 164 33", "464 198 57", "480 222 90"] {
    tab.click("Pose {index + 1}")
    expect tab.is_visible("Pose {index + 1} of 4") and pose(tab) == saved
  }
}

test "starting over from the player's own route can beat an older save's best" {
  tab = open_blank_tab()
  tab.store(:local, "progress", older_save(latest: two_halves, best: two_halves))
  tab.visit("/")
  expect records(tab) == ["Your best: 2,131 cells"]
  tab.click("Start over")
  expect records(tab) == ["Your best: 3,732 cells"]
}

test "a tab's corridor and link from before Your Hallway still open" {
  tab = open_blank_tab()
  tab.store(:session, "corridor", `"dogleg"`)
  tab.store(:session, "borrowed", `[["dogleg",{"poses":[{"x":320,"y":100,"angle":0}]}]]`)
  tab.visit("/")
  expect pose(tab) == "320 100 0" and is_from_link(tab)
}

test "work in Your Hallway is saved apart, where an older page can't save over it" {
  tab = open_tab("/")
  tab.click("Your Hallway")
  tab.click("Across: one less")
  expect tab.stored(:local, "progress") is none
  tab.store(:local, "progress", older_save())
  tab.reload()
  expect pose(tab) == "469 110 45" and tab.is_disabled("Bring it back")
}

test "tabs share the fabric, and each stays in its own corridor" {
  (first, second) = (open_tab("/"), open_tab("/"))
  first.click("The Landing")
  first.click("Cobalt")
  first.reload()
  expect chosen_corridor(first) == "The Landing" and first.is_disabled("Undo")
  expect chosen_corridor(second) == "The Corner"
  expect second.attribute("Cobalt", "aria-pressed") == "true"
  expect chosen_corridor(open_tab("/")) == "The Corner"
}

test "two tabs keep each other's work" {
  (one, other) = (open_tab("/"), open_tab("/"))
  other.click("The Squeeze")
  enter(one, "Down", "120")
  enter(other, "Down", "130")
  expect pose(one) == "470 120 45"
  other.click("The Corner")
  enter(other, "Across", "460")
  expect pose(one) == "460 120 45" and one.is_disabled("Undo")
}

test "work in another tab's corridor leaves this one's steps to undo" {
  (one, other) = (open_tab("/"), open_tab("/"))
  one.click("Remove")
  other.click("The Squeeze")
  other.click("Turn: one more")
  expect one.is_enabled("Undo")
  one.click("Undo")
  expect one.is_visible("Pose 2 of 3") and pose(other) == "470 110 46"
}

test "letting go of a pose doesn't put back a route that another tab has changed" {
  (one, other) = (open_tab("/"), open_tab("/"))
  hold(one, 430.0, 100.0)
  other.click("Turn: one more")
  one.pointer_up()
  expect pose(other) == "470 110 46"
}

test "letting go of a wall doesn't put back a hallway that another tab has changed" {
  (one, other) = (open_hallway(), open_hallway())
  hold(one, 450.0, 155.0)
  point_at(one, 460.0, 155.0)
  other.click("First hall: two more")
  one.pointer_up()
  expect widths(one) == "102/80/120" and widths(other) == "102/80/120"
}

test "another tab's edit that's only found while saving ends just that corridor's steps" {
  tab = open_tab("/")
  tab.click("Turn: one more")
  tab.click("The Squeeze")
  tab.store(:local, "progress", older_save(latest: "corner_400.100.0"), is_heard: false)
  tab.click("Turn: one more")
  expect tab.is_enabled("Undo")
  tab.click("The Corner")
  expect pose(tab) == "400 100 0" and tab.is_disabled("Undo")
}

test "a change keeps a best that another tab has saved, even before this one hears of it" {
  saved = older_save(best: just_one_star)
  tab = open_tab("/")
  tab.store(:local, "progress", saved, is_heard: false)
  tab.click("Down: one more")
  tab.reload()
  expect pose(tab) == "470 111 45" and tab.is_visible("Your best: 4,500 cells")
}
