import ./corridor { Corridor }
import ./route { Route }

const three_poses = Route { poses: [Pose(400, 100, 0), Pose(450, 130, 45), Pose(480, 180, 90)] }
const corner = Trip(Plan { corridor: :corner, route: three_poses })

test "the block glides from the start, through each pose, to the finish" {
  expect corner.moment_count() == 80
  expect corner.placement_at(0.0) == Placement(Corridor.corner.start())
  expect corner.placement_at(time_of_pose(1)) == Placement(Pose(450, 130, 45))
  expect corner.placement_at(25.0) == Placement { x: 412.5, y: 107.5, angle: 11.25 }
  expect corner.placement_at(80.0) == Placement(Corridor.corner.finish())
}

test "the steps join up, and cover the whole trip" (first: Pose, second: Pose, third: Pose) {
  Motion { steps, moments } = Trip { stops: [first, second, third] }.motion()
  expect steps[0].from == Placement(first).frame() and moments[0] == 0
  expect steps.last()?.to == Placement(third).frame() and moments.last() == 39
  expect steps.any(step => step.to == Placement(second).frame())
  for i in 1..steps.size {
    expect steps[i].from == steps[i - 1].to
    expect 0 <= moments[i] - moments[i - 1] <= 1
  }
}

test "halfway through a step, the block's corner is within 0.2 mm of its curve" (
  from: Pose,
  to: Pose,
) {
  steps = Trip { stops: [from, to] }.motion().steps
  for i, step in steps {
    exact = between(from, to, (F64(i) + 0.5) / F64(steps.size))
    turn = exact.angle.to_radians()
    x = F64(step.from.origin.x + step.to.origin.x) / F64(2 * units_per_cm)
    y = F64(step.from.origin.y + step.to.origin.y) / F64(2 * units_per_cm)
    exact_x = exact.x - 170.0 * turn.cos() + 50.0 * turn.sin()
    exact_y = exact.y - 170.0 * turn.sin() - 50.0 * turn.cos()
    expect (x - exact_x).hypot(y - exact_y) < 0.02
  }
}
