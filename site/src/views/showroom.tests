import test_tabs { BrowserTab, TestColor, css, open_tab, wait }
import ../helpers { color_at, enter, slide_a_square }

with test_tabs

// The portrait's color at this share of its width, level with the seat.
fn velvet_at(tab: BrowserTab, share: F64) -> TestColor {
  wait(50ms)
  box = tab.bounding_box(css("#showroom"))
  tab.color_at(css("#showroom"), box.width * share, box.height * 0.6)
}

test "the portrait follows the sofa's shape" {
  set_time_limit(120s)
  tab = open_tab("/")
  expect velvet_at(tab, 0.3).a == 255 and velvet_at(tab, 0.1).a == 0

  // A meter is 28% of the portrait's width.
  slide_a_square(tab)
  expect velvet_at(tab, 0.39).a == 255 and velvet_at(tab, 0.3).a < 255
  enter(tab, "Down", "480")
  enter(tab, "Across", "0")
  expect velvet_at(tab, 0.5).a == 0 and tab.has_text(css(".showroom"), "Nothing got through")
}

test "a fabric covers the sofa in both pictures" {
  tab = open_tab("/")
  expect velvet_at(tab, 0.5).g > velvet_at(tab, 0.5).r
  tab.click("Plum")
  expect velvet_at(tab, 0.5).g < velvet_at(tab, 0.5).r
  expect color_at(tab, 490.0, 100.0) == "#86407f"
}
