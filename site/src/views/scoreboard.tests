import test_tabs { css, open_blank_tab, open_tab }
import ../helpers { all_stars, enter, extent, pose, score }
import ../samples {
  fine_hallway, friends_sofa, just_one_star, older_save, trimmed_and_nothing_left, trimmed_pieces,
  two_halves, two_uneven_pieces,
}

with test_tabs

test "stars follow the sofa, and the corridor's tab keeps the best one's" {
  // This is `fine_sofa`, but for one degree.
  saved = older_save(latest: "corner_367.100.0_410.153.40_441.182.63_480.209.90")
  tab = open_blank_tab()
  tab.store(:local, "progress", saved)
  tab.visit("/")
  tab.click("Pose 3")
  tab.click("Turn: one more")
  expect tab.texts(css(".earned")) == ["4,500", "5,200", "5,385"]
  expect tab.has_text(css(".next"), "Three stars!")
  enter(tab, "Down", "160")
  expect tab.texts(css(".earned")) == ["4,500"]
  expect tab.texts(css(".next")) == ["{5200 - score(tab)} cells to the next star."]
  second_bar = tab.attribute(css(".goals li:nth-child(2) .bar span"), "style") else ""
  expect second_bar.contains(" {(score(tab) - 4500) / 7}%")
  expect all_stars(tab) == ["★★★", "☆☆☆", "☆☆☆", "☆☆☆"]
}

test "a piece that breaks off is counted apart from the sofa" {
  tab = open_tab(two_halves)
  figures = tab.texts(css(".waste"))[0].replace(",", "")
  [shaved, broken] =
    figures.words().list().filter_map(word => word.to_int()) else panic("two figures")
  expect score(tab) + shaved + broken == 8500 and 0 < broken <= score(tab)
  expect score(tab) == 2131 and tab.is_visible("Breaks off")
}

test "a piece that breaks off adds to none of the sofa's figures" {
  tab = open_tab(two_uneven_pieces)
  expect tab.texts(css(".figures > *"))
    == ["2,396 cells", "0.958 m²", "4,362 shaved off, 1,742 broken off"]
  expect tab.texts(css(".next")) == ["2,104 cells to the next star."]
  tab.resize(360, 740)
  expect tab.texts(css(".tally")) == ["2,396 cells"]
}

test "two halves don't beat a best that's larger than either" {
  tab = open_tab("/")
  for index, (across, down) in [("330", "100"), ("390", "190"), ("480", "250")] {
    tab.click("Pose {index + 1}")
    enter(tab, "Down", down)
    enter(tab, "Across", across)
  }

  expect score(tab) == 2131 and tab.is_visible("Your best: 3,732 cells")
}

test "a score that just meets a goal earns its star" {
  tab = open_tab(just_one_star)
  expect score(tab) == 4500 and tab.texts(css(".earned")) == ["4,500"]
}

test "a best can be brought back while a friend's larger sofa is on show" {
  tab = open_tab("/")
  enter(tab, "Down", "120")
  best = score(tab)
  tab.visit(friends_sofa)
  expect score(tab) > best and tab.is_enabled("Bring it back")
  tab.click("Bring it back")
  expect pose(tab) == "470 120 45" and score(tab) == best
}

test "Your Hallway gives the size of the sofa, without what breaks off, in place of stars" {
  (address, size) = each(
    ("/?plan=hallway-100-80-120_430.100.0_470.110.45_480.150.90", "194 × 100 cm"),
    (fine_hallway, "320 × 100 cm"),
    (trimmed_pieces, "102 × 76 cm"),
  )
  tab = open_tab(address)
  expect extent(tab) == [size] and tab.count(css(".goals")) == 0
  tab.click("The Corner")
  expect extent(tab).is_empty() and tab.count(css(".goals")) == 1
}

test "with no sofa, there's no size" {
  tab = open_tab(trimmed_and_nothing_left)
  expect score(tab) == 0 and tab.texts(css(".extent")) == [""]
}
