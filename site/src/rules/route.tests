const first = Pose(10, 20, 0)
const second = Pose(30, 40, 45)
const other = Pose(50, 60, -90)

expect first.shifted(Shift { right: 1, down: -2, clockwise: 3 }) == Pose { x: 11, y: 18, angle: 3 }

test "a pose stops at the edge of the floor plan" {
  expect Pose(-5, 9999, 400) == Pose { x: 0, y: 480, angle: 270 }
  expect Pose(9999, -5, -400) == Pose { x: 640, y: 0, angle: -270 }
}

test "an edit leaves the other poses in their order" {
  route = Route { poses: [first, second] }
  expect route.replacing(1, other).poses == [first, other]
  expect route.adding(1, other).poses == [first, other, second]
  expect route.removing(0).poses == [second]
}

test "a route has from one to nine poses" {
  expect not Route { poses: [first] }.can_remove()
  expect Route { poses: List.filled(8, first) }.can_add()
  expect not Route { poses: List.filled(9, first) }.can_add()
  expect json.try_decode<Route>(`{"poses":[]}`) is none
}
