// Draws the route, and the things on it that can be dragged.
import browser
import math { tau }
import ../rules/grip { Handle, Point }
import ../rules/route { Pose }
import ../rules/widths { Opening }

const ink = "#14202f"
const paper = "#ffffff"
const wall_color = "#b9d7ff"

pub fn draw_path(pen: CanvasRenderingContext2D, stops: [Pose]) {
  pen.begin_path()
  for stop in stops { pen.line_to(stop.x, stop.y) }
  stroke_on_any_color(pen)
  for stop in stops { draw_disk(pen, F64(stop.x), F64(stop.y), 3.0, paper, ink) }
}

pub fn draw_handles(pen: CanvasRenderingContext2D, handles: [Handle], chosen: Int) {
  pen.begin_path()
  for knob in handles.filter(it => it.hold is :turn) { pen.line_to(knob.at.x, knob.at.y) }
  pen.stroke_style = "rgb(255 255 255 / 0.55)"
  pen.line_width = 0.8
  pen.stroke()
  for handle in handles {
    match handle.hold {
      :slide if handle.index == chosen => draw_marker(pen, handle, ink, paper)
      :slide => draw_marker(pen, handle, paper, ink)
      :turn => {
        draw_disk(pen, handle.at.x, handle.at.y, handle.radius, paper, ink)
        draw_turn_arrow(pen, handle.at, handle.radius)
      }
      :wall(opening) => draw_wall_grip(pen, handle, opening)
    }
  }
}

fn draw_marker(pen: CanvasRenderingContext2D, marker: Handle, fill: Str, line: Str) {
  draw_disk(pen, marker.at.x, marker.at.y, marker.radius, fill, line)
  pen.font = "bold {marker.radius * 1.25}px system-ui, sans-serif"
  pen.text_align = :center
  pen.fill_style = line
  pen.fill_text("{marker.index + 1}", marker.at.x, marker.at.y + marker.radius * 0.44)
}

fn draw_turn_arrow(pen: CanvasRenderingContext2D, at: Point, radius: F64) {
  pen.save()
  pen.translate(at.x, at.y)
  pen.scale(radius / 10.0, radius / 10.0)
  pen.line_cap = :round
  pen.begin_path()
  pen.arc(0, 0, 5, 0.4, tau - 0.5)
  pen.move_to(5, -5.5)
  pen.line_to(5, -2)
  pen.line_to(1.5, -2)
  pen.stroke()
  pen.restore()
}

// Two arrowheads show which way the wall moves.
fn draw_wall_grip(pen: CanvasRenderingContext2D, grip: Handle, opening: Opening) {
  draw_disk(pen, grip.at.x, grip.at.y, grip.radius, wall_color, ink)
  pen.save()
  pen.translate(grip.at.x, grip.at.y)
  pen.scale(grip.radius / 10.0, grip.radius / 10.0)
  if opening is :first_hall { pen.rotate(tau / 4.0) }
  pen.begin_path()
  for side in [-1, 1] {
    pen.move_to(side * 7, 0)
    pen.line_to(side * 2, -4)
    pen.line_to(side * 2, 4)
  }

  pen.fill_style = ink
  pen.fill()
  pen.restore()
}

fn draw_disk(pen: CanvasRenderingContext2D, x: F64, y: F64, radius: F64, fill: Str, line: Str) {
  pen.begin_path()
  pen.arc(x, y, radius, 0, tau)
  pen.fill_style = fill
  pen.fill()
  pen.line_width = 1.4
  pen.stroke_style = line
  pen.stroke()
}

fn stroke_on_any_color(pen: CanvasRenderingContext2D) {
  pen.line_join = :round
  pen.line_width = 2.8
  pen.stroke_style = "rgb(20 32 47 / 0.45)"
  pen.stroke()
  pen.line_width = 1.4
  pen.stroke_style = paper
  pen.stroke()
}
