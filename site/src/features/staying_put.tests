// Words change with the route, but no control may move while someone is aiming at it.
import random
import test_tabs { BoundingBox, BrowserTab, css, open_tab, wait }
import ../helpers { enter, open_hallway, open_screen, pose, records, score, wait_for_nudge }
import ../samples { fine_sofa }

with test_tabs

test "the buttons stay put when the note gains its parts" {
  tab = open_tab("/?plan=corner_330.100.0_410.170.45_480.250.90")
  before = tab.bounding_box("Nudge it").y
  expect not tab.has_text(css("#costliest"), "broken away")
  enter(tab, "Across", "390")
  enter(tab, "Down", "190")
  expect tab.has_text(css("#costliest"), "broken away")
  expect (tab.bounding_box("Nudge it").y - before).abs() < 0.1
}

test "the controls stay put when the best from a link first appears" {
  tab = open_screen(fine_sofa, is_touched: each(false, true))
  tab.resize(each(920, 1280), 800)
  before = tab.bounding_box("Undo")
  tab.press("right")
  expect records(tab).size == 2 and tab.bounding_box("Undo") == before
}

test "two clicks on Turn's + both turn the pose, and it never moves" {
  set_time_limit(5m)
  (corridor, width, height) = each(
    ("Your Hallway", 960, 1000),
    ("Your Hallway", 1100, 900),
    ("Your Hallway", 390, 844),
    ("The Corner", 900, 1000),
    ("The Dogleg", 900, 1000),
  )
  tab = open_tab("/")
  tab.resize(width, height)
  tab.click(corridor)
  enter(tab, "Down", "111")
  wait_for_nudge(tab)
  tab.hover("Turn: one more")
  before = tab.bounding_box("Turn: one more")
  for _ in 0..2 {
    tab.pointer_down()
    tab.pointer_up()
    expect tab.bounding_box("Turn: one more") == before
    wait(150ms)
  }

  wait_for_nudge(tab)
  expect tab.bounding_box("Turn: one more") == before
  expect pose(tab) == if corridor == "The Dogleg" { "320 111 72" } else { "470 111 47" }
  if corridor == "Your Hallway" { expect score(tab) == 3152 }
}

test "a click that enters a number still opens the menu that it was aimed at" {
  set_time_limit(120s)
  tab = open_hallway()
  tab.resize(960, 1000)
  wait_for_nudge(tab)
  tab.type("Down", "111")
  tab.hover("Try it in…")
  tab.pointer_down()
  tab.pointer_up()
  expect tab.texts(css("[role=menuitem]")) == ["The Corner", "The Squeeze"] and score(tab) == 3171
}

const window_widths = [320, 344, 360, 390, 430, 545, 700, 900, 930, 960, 1024, 1100, 1190, 1280]

// The pose's controls, and the page itself, whose height moves them when it's scrolled to its end.
fn layout_at(tab: BrowserTab, width: Int) -> List<BoundingBox> {
  tab.resize(width, 900)
  top = tab.bounding_box(css("html")).y
  tab.bounding_boxes(css("html, .editor :is(button, input)"))
    .map(it => BoundingBox { ..it, y: it.y - top })
}

// A note can't grow, so words that were too long for it would spill out.
fn expect_notes_to_fit(tab: BrowserTab) {
  for note in ["#costliest", "#nudge"] {
    boxes = tab.bounding_boxes(css("{note}, {note} > *"))
    expect boxes[1..].sum(it => it.height) <= boxes[0].height + 0.1
  }
}

test "at any width, no numbers and no nudge move the pose's controls" {
  set_time_limit(5m)
  (address, is_touched, seed) = each(
    (fine_sofa, false, 1),
    ("/?plan=squeeze_330.100.0_390.190.45_480.250.90", true, 2),
    ("/?plan=hallway-70-70-120_330.100.0_410.170.45_480.250.90", false, 3),
  )
  tab = open_screen(address, is_touched)
  tab.click("Pose 2")
  before = window_widths.map(width => layout_at(tab, width))

  // No sofa, a block that's cut in two, and then any poses near the bend.
  var dice = random.new(seed)
  typed: List<(Int, Int, Int)> = [(0, 480, -270), (390, 190, 45)]
  drawn = List.filled_by(3, _ => (380 + dice.below(120), 90 + dice.below(120), dice.below(90)))
  for (across, down, turn) in typed + drawn {
    for (field, number) in [("Across", across), ("Down", down), ("Turn", turn)] {
      enter(tab, field, "{number}")
    }

    for note_is_ready in [false, true] {
      if note_is_ready { wait_for_nudge(tab) } else { expect tab.is_visible("Trying nudges…") }
      var moved_at = List<Int>()
      for index, width in window_widths {
        if layout_at(tab, width) != before[index] { moved_at.push(width) }
        expect_notes_to_fit(tab)
      }

      expect moved_at == []
    }
  }
}
