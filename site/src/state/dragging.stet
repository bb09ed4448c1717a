// The drag that's under way. It's shown as it goes, but changes nothing until it's let go.
import ../rules/grip { Grip, Point }

pub var held: Grip? = none

pub fn start(taken: Grip) { @held = taken }
pub fn cancel() { @held = none }

pub fn move_to(point: Point) {
  if edit @held is some(held) { held.drag_to(point) }
}
