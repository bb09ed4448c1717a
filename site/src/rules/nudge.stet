// Suggests a small change to one pose, by trying them all.
import ./corridor { Plan }
import ./route { Shift }
import ./sofa { score }

const sizes = [1, 3, 8]

pub fn nudged(plan: Plan, index: Int, shift: Shift) -> Plan {
  claim if plan.route.poses[index].has_room_for(shift) { differ_by(plan, result, index, shift) }

  Plan { ..plan, route: plan.route.replacing(index, plan.route.poses[index].shifted(shift)) }
}

// Whether the only difference between two plans is that one pose has moved by the whole shift.
spec fn differ_by(from: Plan, to: Plan, index: Int, shift: Shift) -> Bool {
  (before, after) = (from.route.poses, to.route.poses)
  to.corridor == from.corridor
    and after.size == before.size
    and 0 <= index < before.size
    and after[index].x == before[index].x + shift.right
    and after[index].y == before[index].y + shift.down
    and after[index].angle == before[index].angle + shift.clockwise
    and every other, pose in before { other == index or after[other] == pose }
}

// A shift of the pose at `index`, which turns one plan into another and gains some cells.
pub type Nudge {
  pub readonly from: Plan,
  pub readonly index: Int,
  pub readonly shift: Shift,
  pub readonly to: Plan,
  pub readonly gain: Int,
}
  claim @to == nudged(@from, @index, @shift)
  claim differ_by(@from, @to, @index, @shift)
  claim @gain == score(@to) - score(@from)
  // Taking the advice never leaves a player worse off, or where they were.
  claim score(@to) > score(@from)

// Each way to slide and turn a pose by one of the sizes, with the smallest and simplest first.
fn all_shifts() -> List<Shift> {
  var found = List<Shift>()
  for size in sizes {
    for right in [0, -size, size] {
      for down in [0, -size, size] {
        for clockwise in [0, -size, size] { found.push(Shift { right, down, clockwise }) }
      }
    }
  }

  found.retain(shift => shift != Shift {})
  found.sorted_by(shift => shift.right.abs() + shift.down.abs() + shift.clockwise.abs())
}

pub const shifts: List<Shift> = all_shifts()

// A shift that would take its pose out of bounds doesn't count.
spec fn gains_at_most(plan: Plan, index: Int, shift: Shift, limit: Int) -> Bool {
  require 0 <= index < plan.route.poses.size

  not plan.route.poses[index].has_room_for(shift)
    or score(nudged(plan, index, shift)) - score(plan) <= limit
}

// The nudge that gains the most, or none if none of them gains anything.
pub fn best_nudge(plan: Plan) -> Nudge? {
  claim if result is some(nudge) { nudge.from == plan }
  claim if result is some(nudge) { shifts.has(nudge.shift) }

  // No shift beats the suggestion, so a player is only told that none helps when none does.
  claim every shift in shifts {
    every index in 0..plan.route.poses.size {
      gains_at_most(plan, index, shift, result?.gain else 0)
    }
  }

  before = score(plan)
  var best: Nudge? = none
  for shift in shifts {
    for index, pose in plan.route.poses {
      if not pose.has_room_for(shift) { continue }
      trial = nudged(plan, index, shift)
      gain = score(trial) - before
      if gain > (best?.gain else 0) { best = Nudge { from: plan, index, shift, to: trial, gain } }
    }
  }

  best
}
