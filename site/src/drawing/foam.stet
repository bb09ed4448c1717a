// Draws the block from above, as it is at one time in its trip.
import browser
import ../rules/bill { Bill }
import ../rules/block { cell_cm, columns, rows }
import ../rules/sofa { Fate }
import ../rules/trip { Placement, Trip }

const length = columns * cell_cm
const width = rows * cell_cm

pub const foam_color: Literal = "#f7c948"
pub const costliest_color: Literal = "#e8432b"
pub const offcut_color: Literal = "#9a958c"

// Moves the pen to the block's first corner, with x running along the block.
fn enter_block(pen: CanvasRenderingContext2D, at: Placement) {
  pen.translate(at.x, at.y)
  pen.rotate(at.angle.to_radians())
  pen.translate(-length / 2, -width / 2)
}

// Each cell that's still there is colored by what will become of it. Those that are charged to the
// costliest moment are red until it ends.
pub fn draw_foam(
  pen: CanvasRenderingContext2D,
  at: Placement,
  bill: Bill,
  time: F64,
  costliest: Int,
  sofa_color: Str,
) {
  fates = bill.sofa.fates
  pen.save()
  enter_block(pen, at)
  pen.shadow_color = "rgb(60 35 0 / 0.45)"
  pen.shadow_blur = 14
  fill_cells(pen, fates, foam_color, fate => is_there(fate, time))
  pen.shadow_color = "transparent"
  fill_cells(pen, fates, offcut_color, fate => fate is :offcut)
  if time < F64(costliest + 1) {
    fill_cells(pen, bill.charges, costliest_color, charge => charge == costliest)
  }

  fill_cells(pen, fates, sofa_color, fate => fate is :kept)
  pen.restore()
}

fn is_there(fate: Fate, time: F64) -> Bool {
  if fate is :shaved(moment) { time < F64(moment + 1) } else { fate is not :trimmed }
}

// The cells go in one path, a run at a time, so that no seams show between them.
fn fill_cells<T>(pen: CanvasRenderingContext2D, cells: [T], color: Str, is_wanted: fn(T) -> Bool) {
  pen.begin_path()
  for row in 0..rows {
    var start = 0
    for column in 0..=columns {
      if column < columns and is_wanted(cells[row * columns + column]) { continue }
      if column > start {
        pen.rect(start * cell_cm, row * cell_cm, (column - start) * cell_cm, cell_cm)
      }

      start = column + 1
    }
  }

  pen.fill_style = color
  pen.fill()
}

// The outline that the block had before it was cut.
pub fn draw_outline(pen: CanvasRenderingContext2D, at: Placement, color: Str) {
  pen.save()
  enter_block(pen, at)
  pen.set_line_dash([5.0, 4.0])
  pen.line_width = 1
  pen.stroke_style = color
  pen.stroke_rect(0, 0, length, width)
  pen.restore()
}

const crumb_lifetime = 12.0

// Some of the cells that were just shaved off fly out from where they met the wall. Their flight
// depends only on the time, so it runs backward too. It's over by the finish, where the clock stops
// and a crumb would hang in the air.
pub fn draw_crumbs(pen: CanvasRenderingContext2D, trip: Trip, fates: [Fate], time: F64) {
  pen.fill_style = foam_color
  for cell in 0..fates.size by 7 {
    :shaved(moment) = fates[cell] else continue
    cut_at = F64(moment + 1)
    gone_at = min(cut_at + crumb_lifetime, F64(trip.moment_count()))
    if not (cut_at <= time < gone_at) { continue }
    age = (time - cut_at) / (gone_at - cut_at)
    heading = F64(cell * cell % 628) / 100.0
    distance = F64(4 + cell % 19) * age.sqrt()
    x = F64(cell % columns * cell_cm) + distance * heading.cos()
    y = F64(cell / columns * cell_cm) + distance * heading.sin()
    pen.save()
    enter_block(pen, trip.placement_at(cut_at))
    pen.global_alpha = 1.0 - age
    pen.fill_rect(x, y, cell_cm, cell_cm)
    pen.restore()
  }
}
