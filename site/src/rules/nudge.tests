import ./route { Pose, Route }

expect shifts.size == 78 and Set.of(shifts).size == 78

fn round_the_corner(poses: List<Pose>) -> Plan {
  Plan { corridor: :corner, route: Route { poses } }
}

test "a nudge moves one pose as it says, and gains the most that any could" {
  plan = round_the_corner([Pose(440, 100, 0), Pose(480, 140, 90)])
  nudge = best_nudge(plan) else panic("this route can be bettered")
  (before, after) = (plan.route.poses[nudge.index], nudge.to.route.poses[nudge.index])
  expect nudge.shift == Shift {
    right: after.x - before.x,
    down: after.y - before.y,
    clockwise: after.angle - before.angle,
  }

  expect nudge.to.route.poses[1 - nudge.index] == plan.route.poses[1 - nudge.index]
  expect nudge.gain > 0
  scores = shifts.flat_map(shift => [score(nudged(plan, 0, shift)), score(nudged(plan, 1, shift))])
  expect scores.max() == score(plan) + nudge.gain
}

test "there's no nudge when none would help" {
  expect best_nudge(round_the_corner([Pose(0, 480, 0)])) is none
}
