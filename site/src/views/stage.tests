import test_tabs { open_tab }
import ../helpers { blueprint, color_at, teal }

with test_tabs

test "the stage shows the block in the chosen corridor" {
  tab = open_tab("/")
  expect color_at(tab, 470.0, 110.0) == teal
  expect color_at(tab, 100.0, 320.0) == blueprint and color_at(tab, 100.0, 80.0) != blueprint
  tab.click("The Landing")
  expect color_at(tab, 480.0, 240.0) == teal
  expect color_at(tab, 100.0, 320.0) != blueprint and color_at(tab, 100.0, 80.0) == blueprint
}
