// What a pointer takes hold of on the floor plan, and what dragging it does to the route.
import ./block { cell_cm, columns, rows }
import ./corridor { Corridor, Plan }
import ./route { Pose }
import ./trip { Placement, nearest }

// The knobs that turn the block are this far from its middle.
const knob_distance = 115.0

// A drag sticks to a hallway's middle or to a right angle from this many centimeters or degrees
// away, since being off by one costs a whole row. A pose that hasn't been moved stays as it is.
const snap_distance = 2

pub data Point { x: F64, y: F64 }

fn Point.distance_to(self, other: Point) -> F64 { (@x - other.x).hypot(@y - other.y) }

fn middle(pose: Pose) -> Point { Point { x: F64(pose.x), y: F64(pose.y) } }

fn knobs(pose: Pose) -> List<Point> {
  turn = F64(pose.angle).to_radians()
  [knob_distance, -knob_distance].map(reach => Point {
    x: F64(pose.x) + reach * turn.cos(),
    y: F64(pose.y) + reach * turn.sin(),
  })
}

fn is_on_block(block: Placement, point: Point) -> Bool {
  (x, y, turn) = (point.x - block.x, point.y - block.y, block.angle.to_radians())
  (x * turn.cos() + y * turn.sin()).abs() <= F64(columns * cell_cm / 2)
    and (y * turn.cos() - x * turn.sin()).abs() <= F64(rows * cell_cm / 2)
}

pub type Hold = slide | turn

// A pose's numbered marker, which slides it, or a knob, which turns it.
pub data Handle { index: Int, hold: Hold, at: Point, radius: F64 }

// From the bottom up. The same list is painted and pressed, so the two can't disagree.
pub fn handles_of(poses: [Pose], chosen: Int, has_knobs: Bool, radius: F64) -> List<Handle> {
  var found = List<Handle>()
  for index, pose in poses {
    if index == chosen { continue }
    found.push(Handle { index, hold: :slide, at: middle(pose), radius: radius * 0.85 })
  }

  found.push(Handle { index: chosen, hold: :slide, at: middle(poses[chosen]), radius })
  if has_knobs {
    for at in knobs(poses[chosen]) {
      found.push(Handle { index: chosen, hold: :turn, at, radius })
    }
  }

  found
}

// A hold on the pose at `index`, which was taken at the point `from`, when the pose was `original`.
pub type Grip {
  pub readonly plan: Plan,
  pub readonly index: Int,
  pub readonly hold: Hold,
  from: Point,
  original: Pose,
}

fn Grip.new(plan: Plan, index: Int, hold: Hold, from: Point) -> Grip {
  Grip { plan, index, hold, from, original: plan.route.poses[index] }
}

// A press takes the handle that shows there, or else the nearest one in reach. Failing that it may
// take the block, which stands for the chosen pose.
pub fn grip_at(
  point: Point,
  reach: F64,
  shown: [Handle],
  plan: Plan,
  chosen: Int,
  block: Placement,
) -> Grip? {
  in_reach = shown.reversed().filter(it => it.at.distance_to(point) <= reach)
  taken = in_reach.first_where(it => it.at.distance_to(point) <= it.radius)
    else in_reach.min_by(it => it.at.distance_to(point))
  if taken is some(handle) { return Grip(plan, handle.index, handle.hold, point) }
  if is_on_block(block, point) { Grip(plan, chosen, :slide, point) } else { none }
}

pub fn Grip.drag_to(edit self, point: Point) {
  // Wherever the pointer goes, only the pose that's held can move.
  claim @index == old @index and @plan.corridor == old @plan.corridor
  claim @plan.route.poses.size == old @plan.route.poses.size
  claim every other, unmoved in old @plan.route.poses {
    other == @index or @plan.route.poses[other] == unmoved
  }

  pose = match @hold {
    :slide => @slid_to(point)
    :turn => @turned_to(point)
  }

  @plan.route.poses[@index] = pose
}

fn Grip.slid_to(self, point: Point) -> Pose {
  (right, down) = (nearest(point.x - @from.x), nearest(point.y - @from.y))
  if right == 0 and down == 0 { return @original }
  x = @original.x + right
  y = snapped(@original.y + down, @plan.corridor.start().y)
  finish = @plan.corridor.finish()
  if finish.angle == 90 {
    Pose(snapped(x, finish.x), y, @original.angle)
  } else {
    Pose(x, snapped(y, finish.y), @original.angle)
  }
}

fn Grip.turned_to(self, point: Point) -> Pose {
  aim = @original.angle + nearest(bearing(@original, point) - bearing(@original, @from))

  // It goes the short way from its latest angle, so that it never jumps by a full turn.
  latest = @plan.route.poses[@index].angle
  angle = latest + (aim - latest + 180).floor_mod(360) - 180
  if angle == @original.angle { return @original }
  Pose(@original.x, @original.y, snapped(angle, (angle + 45).floor_div(90) * 90))
}

fn bearing(pose: Pose, point: Point) -> F64 {
  (point.y - F64(pose.y)).atan2(point.x - F64(pose.x)).to_degrees()
}

fn snapped(value: Int, target: Int) -> Int {
  if (value - target).abs() <= snap_distance { target } else { value }
}
