import test_tabs { BrowserTab, TestColor, css, open_tab, wait }
import ../helpers { color_at, enter, slide_a_square }
import ../samples { two_halves, two_uneven_pieces }

with test_tabs

// The portrait's color at this share of its width, and by default level with the seat.
fn velvet_at(tab: BrowserTab, share: F64, down: F64 = 0.6) -> TestColor {
  wait(50ms)
  box = tab.bounding_box(css("#showroom"))
  tab.color_at(css("#showroom"), box.width * share, box.height * down)
}

test "the portrait follows the sofa's shape" {
  set_time_limit(120s)
  tab = open_tab("/")
  expect velvet_at(tab, 0.3).a == 255 and velvet_at(tab, 0.1).a == 0

  // A meter is 28% of the portrait's width.
  slide_a_square(tab)
  expect velvet_at(tab, 0.39).a == 255 and velvet_at(tab, 0.3).a < 255
  expect not tab.has_text(css(".showroom"), "Nothing got through")
  enter(tab, "Down", "480")
  enter(tab, "Across", "0")
  expect velvet_at(tab, 0.5).a == 0 and tab.has_text(css(".showroom"), "Nothing got through")
}

test "a piece that breaks off isn't upholstered" {
  set_time_limit(120s)
  (address, deep_end, thin_end) = each((two_halves, 0.38, 0.62), (two_uneven_pieces, 0.62, 0.38))
  tab = open_tab(address)

  // One piece takes up less than the middle half. Both would reach the sides, with a gap between.
  expect velvet_at(tab, 0.5, down: 0.45).a == 255
  expect [0.1, 0.2, 0.8, 0.9].all(share => velvet_at(tab, share).a == 0)

  // Each piece thins out toward the break, which tells the sofa from the other one.
  expect velvet_at(tab, deep_end, down: 0.7).a == 255
  expect velvet_at(tab, thin_end, down: 0.7).a < 255
}

test "a fabric covers the sofa in both pictures" {
  tab = open_tab("/")
  expect velvet_at(tab, 0.5).g > velvet_at(tab, 0.5).r
  tab.click("Plum")
  expect velvet_at(tab, 0.5).g < velvet_at(tab, 0.5).r
  expect color_at(tab, 490.0, 100.0) == "#86407f"
}
