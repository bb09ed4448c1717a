// What a pointer takes hold of on the floor plan, and what dragging it does to the route.
import ./block { cell_cm, columns, rows }
import ./corridor { Corridor, Plan }
import ./route { Pose }
import ./trip { Placement, nearest }

// The knobs that turn the block are this far from its middle.
const knob_distance = 115.0

// A drag sticks to a hallway's middle or to a right angle from this many centimeters or degrees
// away, since being off by one costs a whole row. A pose that hasn't been moved stays as it is.
const snap_distance = 2

pub data Point { x: F64, y: F64 }

fn Point.distance_to(self, other: Point) -> F64 { (@x - other.x).hypot(@y - other.y) }

fn middle(pose: Pose) -> Point { Point { x: F64(pose.x), y: F64(pose.y) } }

pub fn knobs(pose: Pose) -> List<Point> {
  turn = F64(pose.angle).to_radians()
  [knob_distance, -knob_distance].map(reach => Point {
    x: F64(pose.x) + reach * turn.cos(),
    y: F64(pose.y) + reach * turn.sin(),
  })
}

fn is_on_block(block: Placement, point: Point) -> Bool {
  (x, y, turn) = (point.x - block.x, point.y - block.y, block.angle.to_radians())
  (x * turn.cos() + y * turn.sin()).abs() <= F64(columns * cell_cm / 2)
    and (y * turn.cos() - x * turn.sin()).abs() <= F64(rows * cell_cm / 2)
}

pub type Hold = slide | turn

// A hold on the pose at `index`, which was taken at the point `from`, when the pose was `original`.
pub type Grip {
  pub readonly plan: Plan,
  pub readonly index: Int,
  pub readonly hold: Hold,
  from: Point,
  original: Pose,
}

fn Grip.new(plan: Plan, index: Int, hold: Hold, from: Point) -> Grip {
  Grip { plan, index, hold, from, original: plan.route.poses[index] }
}

// Knobs lie on top, then the poses' markers, and then the block, which stands for the chosen pose.
pub fn grip_at(point: Point, reach: F64, plan: Plan, chosen: Int, block: Placement) -> Grip? {
  poses = plan.route.poses
  has_knobs = block == Placement(poses[chosen])
  if has_knobs and knobs(poses[chosen]).any(knob => knob.distance_to(point) <= reach) {
    return Grip(plan, chosen, :turn, point)
  }

  // The chosen pose wins a tie, so that it can be pulled off another.
  distances = poses.map(pose => middle(pose).distance_to(point))
  var closest = chosen
  for index, distance in distances {
    if distance < distances[closest] { closest = index }
  }

  if distances[closest] <= reach { return Grip(plan, closest, :slide, point) }
  if is_on_block(block, point) { Grip(plan, chosen, :slide, point) } else { none }
}

pub fn Grip.drag_to(edit self, point: Point) {
  // Wherever the pointer goes, only the pose that's held can move.
  claim @index == old @index and @plan.corridor == old @plan.corridor
  claim @plan.route.poses.size == old @plan.route.poses.size
  claim every other, unmoved in old @plan.route.poses {
    other == @index or @plan.route.poses[other] == unmoved
  }

  pose = match @hold {
    :slide => @slid_to(point)
    :turn => @turned_to(point)
  }

  @plan.route.poses[@index] = pose
}

fn Grip.slid_to(self, point: Point) -> Pose {
  (right, down) = (nearest(point.x - @from.x), nearest(point.y - @from.y))
  if right == 0 and down == 0 { return @original }
  x = @original.x + right
  y = snapped(@original.y + down, @plan.corridor.start.y)
  finish = @plan.corridor.finish
  if finish.angle == 90 {
    Pose(snapped(x, finish.x), y, @original.angle)
  } else {
    Pose(x, snapped(y, finish.y), @original.angle)
  }
}

fn Grip.turned_to(self, point: Point) -> Pose {
  aim = @original.angle + nearest(bearing(@original, point) - bearing(@original, @from))

  // It goes the short way from its latest angle, so that it never jumps by a full turn.
  latest = @plan.route.poses[@index].angle
  angle = latest + (aim - latest + 180).floor_mod(360) - 180
  if angle == @original.angle { return @original }
  Pose(@original.x, @original.y, snapped(angle, (angle + 45).floor_div(90) * 90))
}

fn bearing(pose: Pose, point: Point) -> F64 {
  (point.y - F64(pose.y)).atan2(point.x - F64(pose.x)).to_degrees()
}

fn snapped(value: Int, target: Int) -> Int {
  if (value - target).abs() <= snap_distance { target } else { value }
}
