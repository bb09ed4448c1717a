// Draws the corridor as a wooden floor in a blueprint. The pen's unit is a centimeter.
import browser
import ../rules/contact { Wall, units_per_cm }
import ../rules/corridor { Level }
import ../rules/route { max_x }

pub const drawn_width = max_x

// The plan is drawn further down than a pose can go, so that it shows all of the block at every
// finish. Your Hallway has room for its furthest, so that the page holds still as a width changes.
pub fn drawn_height(level: Level) -> Int {
  if level is :hallway { 560 } else { 500 }
}

const plank_width = 20
const plank_length = 130
const plank_colors: List<Text> = ["#eadcc3", "#e5d5b9", "#eee2cc", "#e7d8be", "#e2d1b4"]
const wall_thickness = 6.0

pub fn draw_floor(pen: CanvasRenderingContext2D, height: Int) {
  pen.fill_style = "#cfba98"
  pen.fill_rect(0, 0, drawn_width, height)
  for row in 0..=height / plank_width {
    for plank in 0..=drawn_width / plank_length + 1 {
      x = plank * plank_length - row * 53 % plank_length
      y = row * plank_width - plank_width / 2
      pen.fill_style = plank_colors[(row * 3 + plank * 2) % plank_colors.size]
      pen.fill_rect(x, y, F64(plank_length) - 0.6, F64(plank_width) - 0.6)
    }
  }
}

// These are the very rectangles that do the carving.
pub fn draw_walls(pen: CanvasRenderingContext2D, walls: [Wall], height: Int) {
  trace_walls(pen, walls, 0.0)
  pen.fill_style = "#7f9cc0"
  pen.fill()

  pen.save()
  trace_walls(pen, walls, wall_thickness)
  pen.fill_style = "#1b2f4b"
  pen.fill()
  pen.clip()
  draw_graph_paper(pen, height)
  pen.restore()
}

fn trace_walls(pen: CanvasRenderingContext2D, walls: [Wall], inset: F64) {
  pen.begin_path()
  for wall in walls {
    (left, top) = (in_cm(wall.left) + inset, in_cm(wall.top) + inset)
    (right, bottom) = (in_cm(wall.right) - inset, in_cm(wall.bottom) - inset)

    // The wall beside a door is too thin to have an inside.
    if top < bottom { pen.rect(left, top, right - left, bottom - top) }
  }
}

fn in_cm(length: Int) -> F64 { F64(length) / F64(units_per_cm) }

fn draw_graph_paper(pen: CanvasRenderingContext2D, height: Int) {
  pen.fill_style = "#263d5e"
  for x in 10..drawn_width by 20 { pen.fill_rect(x, 0, 0.6, height) }
  for y in 10..height by 20 { pen.fill_rect(0, y, drawn_width, 0.6) }
}
