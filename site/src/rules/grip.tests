import ./route { Route }
import ./widths { exact_widths, first_widths }

const on_the_spot = Plan {
  corridor: :corner,
  route: Route { poses: [Pose(300, 200, 0), Pose(300, 200, 90)] },
}

fn grab(x: F64, y: F64, chosen: Int) -> Grip? {
  poses = on_the_spot.route.poses
  shown = handles_of(poses, chosen, true, 10.0)
  grip_at(Point { x, y }, 12.0, shown, on_the_spot, chosen, Placement(poses[chosen]))
}

test "of two markers in one place, the chosen one is taken" {
  expect grab(303.0, 203.0, 0)?.index == 0 and grab(303.0, 203.0, 1)?.index == 1
}

test "a near miss takes the nearest handle that's in reach" {
  poses: List<Pose> = [Pose(300, 200, 0), Pose(445, 200, 0)]
  plan = Plan { corridor: :corner, route: Route { poses } }
  shown = handles_of(poses, 0, true, 10.0)
  (x, taken) = each((429.0, (0, Hold.turn)), (431.0, (1, Hold.slide)), (468.0, (0, Hold.slide)))
  grip = grip_at(Point { x, y: 200.0 }, 22.0, shown, plan, 0, Placement(poses[0]))
  expect grip.map(it => (it.index, it.hold)) == taken
}

test "the block is held where it's shown" {
  expect grab(450.0, 240.0, 0)?.hold == :slide and grab(450.0, 240.0, 1) is none
  expect grab(340.0, 350.0, 1)?.hold == :slide and grab(340.0, 350.0, 0) is none
}

test "a knob can be wound past half a turn" {
  var grip = grab(415.0, 200.0, 0) else panic("there's a knob here")
  for (x, y, angle) in [(302.0, 300.0, 90), (200.0, 300.0, 135), (200.0, 100.0, 225)] {
    grip.drag_to(Point { x, y })
    expect grip.plan.route.poses == [Pose(300, 200, angle), Pose(300, 200, 90)]
  }
}

test "a slide sticks to the middle of a hallway" {
  var grip = grab(300.0, 200.0, 0) else panic("there's a marker here")
  grip.drag_to(Point { x: 478.0, y: 102.0 })
  expect grip.plan.route.poses[0] == Pose(480, 100, 0)
  grip.drag_to(Point { x: 477.0, y: 103.0 })
  expect grip.plan.route.poses[0] == Pose(477, 103, 0)
}

test "a slide sticks to the middle of a last hall that runs across" {
  (corridor, hall) = each((Corridor.dogleg, 380), (Corridor.landing, 310))
  plan = Plan { ..on_the_spot, corridor }
  var grip = Grip(plan, 0, :slide, Point { x: 300.0, y: 200.0 })
  grip.drag_to(Point { x: 300.0, y: F64(hall - 2) })
  expect grip.plan.route.poses[0] == Pose(300, hall, 0)
  grip.drag_to(Point { x: 300.0, y: F64(hall - 3) })
  expect grip.plan.route.poses[0] == Pose(300, hall - 3, 0)
}

type Offset = Int where -4 <= it <= 4

// The poses are drawn from in and around each snap, and the pointer strays by less than half a
// turn.
test "a drag that ends where it began changes nothing" (
  corridor: Corridor,
  hold: Hold,
  offset: Offset,
  stray: i8,
) {
  (start, finish) = (corridor.start(), corridor.finish())
  poses = [start, finish].map(it => Pose(it.x + offset, it.y + offset, it.angle + offset))
  plan = Plan { corridor, route: Route { poses } }
  for index, pose in poses {
    from = if hold is :turn { knobs(pose)[0] } else { middle(pose) }
    var grip = Grip(plan, index, hold, from)
    grip.drag_to(Point { x: from.x + F64(stray) / 2.0, y: from.y - F64(stray) / 2.0 })
    grip.drag_to(Point { x: from.x + 0.3, y: from.y - 0.3 })
    expect grip.plan == plan
  }
}

type Jostle = Int where -30 <= it <= 30

// The poses crowd round the chosen one, or round its knob.
test "a press on a handle takes the one that's painted on top there" (
  jostles: [(Jostle, Jostle); 4],
  is_at_knob: Bool,
  pick: u8,
) {
  chosen = Int(pick) % 4
  crowd = if is_at_knob { 415 } else { 300 }
  var poses = jostles.map(((right, down)) => Pose(crowd + right, 200 + down, 0))
  poses[chosen] = Pose(300, 200, 0)
  plan = Plan { corridor: :corner, route: Route { poses } }
  shown = handles_of(poses, chosen, true, 10.0)
  for x in crowd - 40..=crowd + 40 by 4 {
    for y in 160..=240 by 4 {
      point = Point { x: F64(x), y: F64(y) }
      var painted: (Int, Hold)? = none
      for index, pose in poses {
        if middle(pose).distance_to(point) <= 8.5 { painted = (index, :slide) }
      }

      if middle(poses[chosen]).distance_to(point) <= 10.0 { painted = (chosen, :slide) }
      if (point.x - 415.0).hypot(point.y - 200.0) <= 10.0 { painted = (chosen, :turn) }
      if painted is none { continue }
      taken = grip_at(point, 22.0, shown, plan, chosen, Placement(poses[chosen]))
      expect taken.map(grip => (grip.index, grip.hold)) == painted
    }
  }
}

// The block is at the start, where it lies along the first hall's inner wall.
fn grab_in(corridor: Corridor, x: F64, y: F64, reach: F64 = 13.0) -> Grip? {
  plan = corridor.first_plan()
  shown = wall_handles(corridor, 1, 10.0) + handles_of(plan.route.poses, 1, true, 10.0)
  grip_at(Point { x, y }, reach, shown, plan, 1, Placement(corridor.start()))
}

test "an inner wall is taken anywhere along it, and the door by its edge" {
  (x, y, opening) = each(
    (20.0, 150.0, Opening.first_hall),
    (300.0, 145.0, Opening.first_hall),
    (430.0, 151.0, Opening.first_hall),
    (450.0, 150.0, Opening.door),
    (453.0, 160.0, Opening.door),
    (410.0, 170.0, Opening.last_hall),
    (405.0, 550.0, Opening.last_hall),
  )
  expect grab_in(:hallway(first_widths), x, y)?.hold == :wall(opening)
  expect grab_in(:corner, x, y)?.hold != :wall(opening)
}

test "no wall is taken from the block's middle, an outer wall, or where its line runs on" {
  hallway = Corridor.hallway(first_widths)
  expect grab_in(hallway, 300.0, 140.0)?.hold == :slide
  (x, y) = each((530.0, 300.0), (400.0, 50.0), (515.0, 150.0), (410.0, 70.0), (450.0, 300.0))
  expect grab_in(hallway, x, y) is none
}

test "a finger takes the nearer of the door's edge and a marker beside it" {
  expect grab_in(:hallway(first_widths), 460.0, 155.0, reach: 35.0)?.hold == :wall(:door)
  expect grab_in(:hallway(first_widths), 468.0, 155.0, reach: 35.0)?.index == 2
}

test "a door that narrows with its hall comes back, if the wall does before it's let go" {
  var grip = grab_in(:hallway(first_widths), 408.0, 300.0) else panic("there's a wall here")
  for (x, door, last_hall) in [(459.0, 68, 68), (640.0, 60, 60), (418.0, 80, 110), (0.0, 80, 150)] {
    grip.drag_to(Point { x, y: 20.0 })
    expect grip.plan.corridor is :hallway(it) and it == exact_widths(100, door, last_hall)
  }
}
