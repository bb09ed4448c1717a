import random
import test_tabs { BrowserTab, open_tab }
import ../helpers { enter, open_hallway, pose, pose_count, score, widths }

with test_tabs

test "Ctrl+Z in a field undoes the last step, or else its own typing, and no other field's" {
  tab = open_hallway()
  enter(tab, "Door", "70")
  expect score(tab) == 2804
  tab.click("Add pose")
  expect score(tab) == 2800
  tab.click("Across")
  tab.press("ctrl+z")
  expect pose_count(tab) == 3 and tab.value("Door") == "70" and score(tab) == 2804
  tab.click("Across")
  tab.press("ctrl+shift+z")
  expect pose_count(tab) == 4 and score(tab) == 2800
  before = pose(tab)
  tab.type("Across", "999")
  tab.press("ctrl+z")
  tab.press("tab")
  expect pose(tab) == before and pose_count(tab) == 4 and score(tab) == 2800
}

const fields: List<Text> = ["Across", "Down", "Turn", "First hall", "Door", "Last hall"]

fn all_shown(tab: BrowserTab) -> Text {
  steps = "{tab.is_enabled("Undo")} {tab.is_enabled("Redo")}"
  "{widths(tab)}, {pose(tab)} of {pose_count(tab)}, {score(tab)}, {steps}"
}

type Move = enter_new | enter_same | add_pose | undo | redo | undo_typing | redo_over_typing

test "in any field, the keys do what the buttons do, and typing that's undone leaves no trace" {
  set_time_limit(5m)
  var dice = random.new(each(1, 2, 3))
  (keyed, clicked) = (open_hallway(), open_tab("/", browser: "other"))
  clicked.click("Your Hallway")
  moves = Move.all[..] + [Move.undo, :undo]
  for _ in 0..30 {
    (field, number) = (fields[dice.below(fields.size)], "{60 + dice.below(90)}")
    move = moves[dice.below(moves.size)]
    keyed.click(field)
    match move {
      :enter_new => for tab in [keyed, clicked] { enter(tab, field, number) }
      :enter_same => enter(keyed, field, keyed.value(field))
      :add_pose => if keyed.is_enabled("Add pose") {
        for tab in [keyed, clicked] { tab.click("Add pose") }
      }
      :undo | :redo => {
        keyed.press(if move is :undo { "ctrl+z" } else { "ctrl+shift+z" })
        button = if move is :undo { "Undo" } else { "Redo" }
        if clicked.is_enabled(button) { clicked.click(button) }
      }
      :undo_typing => {
        keyed.type(field, number)
        keyed.press("ctrl+z")
      }
      :redo_over_typing => if clicked.is_enabled("Redo") {
        keyed.type(field, number)
        keyed.press("ctrl+shift+z")
        clicked.click("Redo")
      }
    }

    expect all_shown(keyed) == all_shown(clicked)
  }
}

test "a number that's entered again isn't typing, so Ctrl+Z undoes the last step" {
  tab = open_hallway()
  enter(tab, "Door", "70")
  tab.click("Door")
  enter(tab, "Door", "70")
  tab.press("ctrl+z")
  expect tab.value("Door") == "80" and score(tab) == 3148
}

test "with nothing to redo, its keys leave typing alone" {
  tab = open_hallway()
  tab.type("Door", "70")
  tab.press("ctrl+shift+z")
  expect tab.value("Door") == "70" and score(tab) == 3148
}

test "the keys go on working after an undo takes away the pose whose field they were pressed in" {
  tab = open_hallway()
  for target in ["Pose 3", "Add pose", "Add pose", "Across"] { tab.click(target) }
  enter(tab, "Across", "470")
  for (key, count) in [("ctrl+z", 5), ("ctrl+z", 4), ("ctrl+z", 3), ("ctrl+shift+z", 4)] {
    tab.press(key)
    expect pose_count(tab) == count
  }
}

test "a number can be entered again after it's been undone" {
  tab = open_hallway()
  tab.click("Door")
  tab.type("Door", "70")
  if each(false, true) { tab.press("enter") }
  tab.press("ctrl+z")
  expect tab.value("Door") == "80"
  enter(tab, "Door", "70")
  expect score(tab) == 2804
}
