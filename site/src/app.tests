// How the page as a whole fits phones, touch screens and windows of any size.
import test_tabs { BrowserTab, becomes_true, css, open_tab }
import ./helpers { color_at, drag_finger, open_screen, pose, score, stage, teal }
import ./samples { fine_sofa, trimmed_pieces, two_uneven_pieces }

with test_tabs

test "the page fits a phone, with larger handles and the score in sight" {
  tab = open_tab("/")
  expect color_at(tab, 483.0, 110.0) == teal and not tab.is_visible(css(".tally"))
  tab.resize(360, 740)
  expect color_at(tab, 483.0, 110.0) != teal
  expect tab.texts(css(".tally")) == tab.texts(css(".score"))
  for _ in 0..6 { tab.click("Add pose") }
  expect not tab.overflows_horizontally(css("html"))
}

fn open_phone(address: Str) -> BrowserTab {
  tab = open_screen(address, is_touched: each(false, true))
  tab.resize(360, 740)
  tab
}

// The controls are on a phone's screen from left to right, each clear of the one before.
fn expect_side_by_side(tab: BrowserTab, controls: [Text]) {
  var edge = 0.0
  for control in controls {
    box = tab.bounding_box(control)
    expect box.x >= edge and box.width >= 24.0
    edge = box.x + box.width
  }

  expect edge <= 360.0 and not tab.overflows_horizontally(css("html"))
}

test "nine pose buttons don't overlap on a phone, even beside a lineup" {
  set_time_limit(120s)
  tab = open_phone("/?plan={each("corner", "squeeze")}" + "_470.110.45".repeat(9))
  expect_side_by_side(tab, List.filled_by(9, index => "Pose {index + 1}"))
  tab.click("Play")
  expect tab.is_visible("Pause")
}

test "the five tabs and Your Hallway's controls fit a phone" {
  set_time_limit(120s)
  tab = open_phone("/?plan=hallway-150-150-150_430.100.0")
  expect_side_by_side(tab, Level.all.map(it => "{it.title}"))
  expect not tab.overflows_horizontally(css(".corridors"))
  fields = ["First hall", "Door", "Last hall"]
  expect_side_by_side(tab, fields.flat_map(it => ["{it}: two less", "{it}", "{it}: two more"]))
  tab.click("Turn: one more")
  tab.click("Recent hallways")
  expect_side_by_side(tab, ["150/150/150"])
}

fn expect_in_view(tab: BrowserTab, target: Str, width: F64, height: F64) {
  box = tab.bounding_box(target)
  expect 0.0 <= box.x < box.x + box.width <= width and 0.0 <= box.y < box.y + box.height <= height
}

test "the menu for trying a route fits a phone, on one line with Undo" {
  set_time_limit(120s)
  tab = open_phone("/")
  tab.click(each("The Corner", "Your Hallway"))
  expect_side_by_side(tab, ["Undo", "Redo", "Try it in…", "Start over"])
  expect tab.bounding_box("Undo").y == tab.bounding_box("Start over").y
  tab.click("Try it in…")
  expect_in_view(tab, css("[role=menu]"), 360.0, 740.0)
  expect not tab.overflows_horizontally(css("html"))
}

test "Your Hallway's plan and controls are in view at 1280 by 800" {
  set_time_limit(120s)
  (address, is_touched) = each(("/", false), ("/", true), (trimmed_pieces, false))
  tab = open_screen(address, is_touched)
  tab.resize(1280, 800)
  tab.click("Your Hallway")
  for target in [
    css("h1"), css("#stage"), css(".stops"), css(".widths"), css("#showroom"), css(".score"),
    css(".editor .fields"), "Undo", "Try it in…",
  ] {
    expect_in_view(tab, target, 1280.0, 800.0)
  }
}

test "in a window that's high enough, Your Hallway's plan and picture are as wide as any" {
  tab = open_tab("/")
  tab.resize(1280, 1000)
  canvases = [css("#stage"), css("#showroom")]
  before = canvases.map(it => tab.bounding_box(it).width.round())
  tab.click("Your Hallway")
  expect canvases.map(it => tab.bounding_box(it).width.round()) == before
}

test "in two columns, a toast stays clear of the five tabs" {
  tab = open_tab(fine_sofa)
  tab.resize(each(900, 1280), 800)
  (toast, first) = (tab.bounding_box(css(".toast")), tab.bounding_box("The Corner"))
  expect 0.0 <= toast.x and toast.x + toast.width <= first.x
  expect tab.bounding_box("Help").y < first.y + first.height
}

fn scrolled(tab: BrowserTab) -> F64 { -tab.bounding_box(css("html")).y }

// These are in pixels from the window's corner.
fn swipe(tab: BrowserTab, x: F64, from_y: F64, to_y: F64) {
  top = scrolled(tab)
  tab.finger_down(css("html"), x, top + from_y)
  tab.finger_move(css("html"), x, top + to_y)
  tab.finger_up()
}

fn is_in_view(tab: BrowserTab, target: Str, height: F64) -> Bool {
  box = tab.bounding_box(target)
  0.0 <= box.y and box.y + box.height <= height
}

test "on a phone that's held sideways, swipes beside the plan reach Undo and go back to the tabs" {
  set_time_limit(5m)
  (width, height) = each((844, 390), (800, 360), (667, 375))
  (corridor, cells) = each(("The Corner", 3732), ("Your Hallway", 3148))
  tab = open_screen("/", is_touched: true, size: (width, height))
  tab.tap(corridor)
  plan = tab.bounding_box(stage())
  expect plan.height <= F64(height) and not tab.overflows_horizontally(css("html"))
  for (target, x, from_y, to_y) in [
    ("Undo", plan.x / 2.0, 280.0, 80.0),
    (corridor, F64(width) - plan.x / 2.0, 80.0, 280.0),
  ] {
    for _ in 0..10 {
      if not is_in_view(tab, target, F64(height)) { swipe(tab, x, from_y, to_y) }
    }

    expect is_in_view(tab, target, F64(height))
  }

  expect score(tab) == cells and tab.is_disabled("Undo")
  drag_finger(tab, (470.0, 110.0), (450.0, 130.0))
  expect pose(tab) == "450 130 45"
}

// Phones either way up, halves of a screen, tablets, and the sizes in between.
const screen_widths = [320, 390, 480, 545, 568, 667, 740, 844, 896, 932, 1024, 1366]
const screen_heights = [280, 320, 360, 390, 430, 500, 600, 768, 1024]

fn layout_fault(tab: BrowserTab, width: Int, height: Int) -> Text? {
  tab.resize(width, height)
  plan = tab.bounding_box(stage())
  if plan.height > F64(height) { return "the plan is too high" }
  if tab.overflows_horizontally(css("html")) { return "the page is too wide" }

  // However the page is scrolled, a thumb fits on one side of the plan, or above or below it.
  if max(F64(width) - plan.width, F64(height) - plan.height) / 2.0 < 60.0 { return "no room" }
  words = tab.bounding_boxes(css(".stage > p, .stage li"))
  for later, box in words {
    if words[..later].any(it => it.overlaps(box)) { return "words overlap" }
  }

  none
}

test "on any screen the whole plan fits, with its words apart, and leaves room to swipe" {
  set_time_limit(5m)
  tab = open_screen(each("/", two_uneven_pieces), is_touched: true, size: (390, 844))
  tab.tap(each("The Corner", "Your Hallway"))
  expect becomes_true(1s, () => tab.is_enabled("Nudge it"))
  var faults = List<Text>()
  for width in screen_widths {
    for height in screen_heights {
      if layout_fault(tab, width, height) is some(it) { faults.push("{width}x{height}: {it}") }
    }
  }

  expect faults == []
}

// However well it fits, the plan can fill a screen that has been zoomed in on it.
test "two fingers on the plan's empty floor move the page, and not the route" {
  tab = open_screen("/", is_touched: true, size: (390, 600))
  tab.finger_down(stage(), 40.0, 200.0)
  tab.finger_down(stage(), 140.0, 200.0, finger: 2)
  tab.finger_move(stage(), 40.0, 100.0)
  tab.finger_move(stage(), 140.0, 100.0, finger: 2)
  tab.finger_up()
  tab.finger_up(finger: 2)
  expect scrolled(tab) > 0.0 and tab.is_disabled("Undo")
}

test "nothing that's clicked or typed breaks the page" {
  set_time_limit(5m)
  open_tab("/").run_random_steps(50)
}
