// Draws the route, and the things on it that can be dragged.
import browser
import math { tau }
import ../rules/grip { Point, knobs }
import ../rules/route { Pose }

const ink = "#14202f"
const paper = "#ffffff"

pub fn draw_path(pen: CanvasRenderingContext2D, stops: [Pose]) {
  pen.begin_path()
  for stop in stops { pen.line_to(stop.x, stop.y) }
  stroke_on_any_color(pen)
  for stop in stops { draw_disk(pen, F64(stop.x), F64(stop.y), 3.0, paper, ink) }
}

pub fn draw_markers(pen: CanvasRenderingContext2D, poses: [Pose], chosen: Int, radius: F64) {
  for index, pose in poses { draw_marker(pen, pose, index, radius * 0.85, paper, ink) }
  draw_marker(pen, poses[chosen], chosen, radius, ink, paper)
}

fn draw_marker(
  pen: CanvasRenderingContext2D,
  pose: Pose,
  index: Int,
  radius: F64,
  fill: Str,
  line: Str,
) {
  draw_disk(pen, F64(pose.x), F64(pose.y), radius, fill, line)
  pen.font = "bold {radius * 1.25}px system-ui, sans-serif"
  pen.text_align = :center
  pen.fill_style = line
  pen.fill_text("{index + 1}", pose.x, F64(pose.y) + radius * 0.44)
}

pub fn draw_knobs(pen: CanvasRenderingContext2D, pose: Pose, radius: F64) {
  pen.begin_path()
  for knob in knobs(pose) { pen.line_to(knob.x, knob.y) }
  pen.stroke_style = "rgb(255 255 255 / 0.55)"
  pen.line_width = 0.8
  pen.stroke()
  for knob in knobs(pose) {
    draw_disk(pen, knob.x, knob.y, radius, paper, ink)
    draw_turn_arrow(pen, knob, radius)
  }
}

fn draw_turn_arrow(pen: CanvasRenderingContext2D, at: Point, radius: F64) {
  pen.save()
  pen.translate(at.x, at.y)
  pen.scale(radius / 10.0, radius / 10.0)
  pen.line_cap = :round
  pen.begin_path()
  pen.arc(0, 0, 5, 0.4, tau - 0.5)
  pen.move_to(5, -5.5)
  pen.line_to(5, -2)
  pen.line_to(1.5, -2)
  pen.stroke()
  pen.restore()
}

fn draw_disk(pen: CanvasRenderingContext2D, x: F64, y: F64, radius: F64, fill: Str, line: Str) {
  pen.begin_path()
  pen.arc(x, y, radius, 0, tau)
  pen.fill_style = fill
  pen.fill()
  pen.line_width = 1.4
  pen.stroke_style = line
  pen.stroke()
}

fn stroke_on_any_color(pen: CanvasRenderingContext2D) {
  pen.line_join = :round
  pen.line_width = 2.8
  pen.stroke_style = "rgb(20 32 47 / 0.45)"
  pen.stroke()
  pen.line_width = 1.4
  pen.stroke_style = paper
  pen.stroke()
}
