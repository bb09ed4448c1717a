import test_tabs { BrowserTab, css }

pub const teal = "#1f8a85"
pub const yellow = "#f7c948"
pub const blueprint = "#1b2f4b"

pub fn stage() -> Text { css("#stage") }

fn pixels_per_cm(tab: BrowserTab) -> F64 { tab.bounding_box(stage()).width / 640.0 }

// The color at a point of the floor plan, which is given in centimeters.
pub fn color_at(tab: BrowserTab, x: F64, y: F64) -> Text {
  scale = pixels_per_cm(tab)
  color = tab.color_at(stage(), x * scale, y * scale)
  "#{color.r.hex(2)}{color.g.hex(2)}{color.b.hex(2)}"
}
