import ../samples { round_the_corner }
import ./route { Pose }

expect shifts.size == 78 and Set.of(shifts).size == 78

test "a shift moves by 1, 3 or 8, and by the same in each way that it moves" {
  shift = each(shifts)
  amounts = [shift.right, shift.down, shift.clockwise]
  expect [1, 3, 8].any(size => amounts.all(amount => amount == 0 or amount.abs() == size))
  expect amounts != [0, 0, 0]
}

test "a nudge moves one pose as it says, and gains the most that any could" {
  plan = round_the_corner([Pose(440, 100, 0), Pose(480, 140, 90)])
  nudge = best_nudge(plan) else panic("this route can be bettered")
  (before, after) = (plan.route.poses[nudge.index], nudge.to.route.poses[nudge.index])
  expect nudge.shift == Shift {
    right: after.x - before.x,
    down: after.y - before.y,
    clockwise: after.angle - before.angle,
  }

  expect nudge.to.route.poses[1 - nudge.index] == plan.route.poses[1 - nudge.index]
  expect nudge.gain > 0
  scores = shifts.flat_map(shift => [score(nudged(plan, 0, shift)), score(nudged(plan, 1, shift))])
  expect scores.max() == score(plan) + nudge.gain
}

test "there's no nudge when none would help" {
  expect best_nudge(round_the_corner([Pose(0, 480, 0)])) is none
}

test "a nudge that joins two halves is credited with the half that it saves" {
  halves = round_the_corner([Pose(330, 100, 0), Pose(390, 190, 45), Pose(480, 250, 90)])
  nudge = best_nudge(halves) else panic("this route can be bettered")
  expect score(nudge.to) == 4460 and nudge.gain == 4460 - 2131
}
