// The steps and questions that page tests share. A point of the floor plan is in centimeters.
import test_tabs { BrowserTab, css, open_blank_tab, open_tab, role, wait }

pub const teal = "#1f8a85"
pub const yellow = "#f7c948"
pub const blueprint = "#1b2f4b"

pub const bring_back_link = "Bring it back: the best from a link"

// Opens the page with a touch screen or a mouse. With a `size`, the window has it from the start.
pub fn open_screen(address: Str, is_touched: Bool, size: (Int, Int)? = none) -> BrowserTab {
  tab = open_blank_tab()
  if is_touched { tab.add_touch_screen() }
  if size is some((width, height)) { tab.resize(width, height) }
  tab.visit(address)
  tab
}

pub fn stage() -> Text { css("#stage") }

fn pixels_per_cm(tab: BrowserTab) -> F64 { tab.bounding_box(stage()).width / 640.0 }

pub fn point_at(tab: BrowserTab, x: F64, y: F64) {
  scale = pixels_per_cm(tab)
  tab.point_at(stage(), x * scale, y * scale)
}

// Presses the mouse's button there, and leaves it down.
pub fn hold(tab: BrowserTab, x: F64, y: F64) {
  point_at(tab, x, y)
  tab.pointer_down()
}

pub fn click_at(tab: BrowserTab, x: F64, y: F64) {
  hold(tab, x, y)
  tab.pointer_up()
}

pub fn drag(tab: BrowserTab, from: (F64, F64), to: (F64, F64)) {
  hold(tab, from.0, from.1)
  point_at(tab, to.0, to.1)
  tab.pointer_up()
}

pub fn put_finger(tab: BrowserTab, x: F64, y: F64, finger: Int = 1) {
  scale = pixels_per_cm(tab)
  tab.finger_down(stage(), x * scale, y * scale, finger: finger)
}

pub fn move_finger(tab: BrowserTab, x: F64, y: F64, finger: Int = 1) {
  scale = pixels_per_cm(tab)
  tab.finger_move(stage(), x * scale, y * scale, finger: finger)
}

pub fn drag_finger(tab: BrowserTab, from: (F64, F64), to: (F64, F64)) {
  put_finger(tab, from.0, from.1)
  move_finger(tab, to.0, to.1)
  tab.finger_up()
}

pub fn color_at(tab: BrowserTab, x: F64, y: F64) -> Text {
  scale = pixels_per_cm(tab)
  color = tab.color_at(stage(), x * scale, y * scale)
  "#{color.r.hex(2)}{color.g.hex(2)}{color.b.hex(2)}"
}

pub fn score(tab: BrowserTab) -> Int {
  digits = tab.texts(css(".score"))[0].cut(' ').0.replace(",", "")
  digits.to_int() else panic("the score isn't a number")
}

pub fn extent(tab: BrowserTab) -> List<Text> { tab.texts(css(".extent strong")) }

pub fn bars(tab: BrowserTab) -> List<Int> {
  List.filled_by(tab.count(css(".track rect")), index => {
    height = tab.attribute(css(".track rect:nth-child({index + 1})"), "height")
    height?.to_int() else panic("a bar has no height")
  })
}

// The chosen pose, as its fields show it.
pub fn pose(tab: BrowserTab) -> Text {
  ["Across", "Down", "Turn"].map(field => tab.value(field)).join(" ")
}

pub fn open_hallway() -> BrowserTab {
  tab = open_tab("/")
  tab.click("Your Hallway")
  tab
}

pub fn widths(tab: BrowserTab) -> Text {
  ["First hall", "Door", "Last hall"].map(field => tab.value(field)).join("/")
}

// The hallways that the list offers.
pub fn recent(tab: BrowserTab) -> List<Text> {
  tab.click("Recent hallways")
  listed = tab.texts(css("[role=menuitem]")).filter(it => it.has('/'))
  tab.press("escape")
  listed
}

pub fn choose_recent(tab: BrowserTab, hallway: Str) {
  tab.click("Recent hallways")
  tab.click(hallway)
}

// A corridor's tab has the same title as its item in the menu.
pub fn try_in(tab: BrowserTab, corridor: Str) {
  tab.click("Try it in…")
  tab.click(role(:menuitem, corridor))
}

pub fn pose_count(tab: BrowserTab) -> Int { tab.count(css(".stops button")) }

pub fn is_from_link(tab: BrowserTab) -> Bool { tab.is_visible("This route is from a link") }

// The corridor's records, as the scoreboard words them.
pub fn records(tab: BrowserTab) -> List<Text> { tab.texts(css(".best > span")) }

pub fn chosen_corridor(tab: BrowserTab) -> Text {
  tab.texts(css("[role=tab][aria-selected=true]"))[0].replace("★", "").replace("☆", "").trim()
}

// The stars on the tabs of The Corner, The Squeeze, The Dogleg and The Landing.
pub fn all_stars(tab: BrowserTab) -> List<Text> { tab.texts(css(".corridor small")) }

pub fn stars(tab: BrowserTab, corridor: Str) -> Text {
  tab.texts(css(".corridor", showing: corridor))[0].replace(corridor, "").trim()
}

pub fn wait_for_nudge(tab: BrowserTab) {
  wait(1s)
  expect not tab.is_visible("Trying nudges…")
}

pub fn enter(tab: BrowserTab, field: Str, text: Str) {
  tab.type(field, text)
  tab.press("enter")
}

pub fn move_pose_1(tab: BrowserTab, across: Str) {
  tab.click("Pose 1")
  enter(tab, "Across", across)
}

// Slides through The Dogleg without turning, which is easy to work out by hand. The front 60
// columns go in the first leg and the back 60 in the second, leaving a square of 50 by 50.
pub fn slide_a_square(tab: BrowserTab) {
  tab.click("The Dogleg")
  tab.click("Pose 2")
  tab.click("Remove")
  tab.click("Remove")
  enter(tab, "Across", "320")
  tab.click("Pose 1")
  enter(tab, "Across", "320")
}
