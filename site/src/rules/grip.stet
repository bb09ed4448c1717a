// What a pointer takes hold of on the floor plan, and what dragging it does to the plan.
import ./block { cell_cm, columns, rows }
import ./corridor { Corridor, Plan, door_thickness, edge_of }
import ./route { Pose }
import ./trip { Placement, nearest }
import ./widths { Opening, Widths }

// The knobs that turn the block are this far from its middle.
const knob_distance = 115.0

// A drag sticks to the line of the start or the finish, or to a right angle, from this many
// centimeters or degrees away, since being off by one costs a whole row. A pose that hasn't been
// moved stays as it is.
const snap_distance = 2

pub data Point { x: F64, y: F64 }

fn Point.distance_to(self, other: Point) -> F64 { (@x - other.x).hypot(@y - other.y) }

fn middle(pose: Pose) -> Point { Point { x: F64(pose.x), y: F64(pose.y) } }

fn knobs(pose: Pose) -> List<Point> {
  turn = F64(pose.angle).to_radians()
  [knob_distance, -knob_distance].map(reach => Point {
    x: F64(pose.x) + reach * turn.cos(),
    y: F64(pose.y) + reach * turn.sin(),
  })
}

fn is_on_block(block: Placement, point: Point) -> Bool {
  (x, y, turn) = (point.x - block.x, point.y - block.y, block.angle.to_radians())
  (x * turn.cos() + y * turn.sin()).abs() <= F64(columns * cell_cm / 2)
    and (y * turn.cos() - x * turn.sin()).abs() <= F64(rows * cell_cm / 2)
}

pub type Hold = slide | turn | wall(Opening)

// A pose's numbered marker, which slides it, a knob, which turns it, or a grip on a wall.
pub data Handle { index: Int, hold: Hold, at: Point, radius: F64 }

// From the bottom up. The same list is painted and pressed, so the two can't disagree.
pub fn handles_of(poses: [Pose], chosen: Int, has_knobs: Bool, radius: F64) -> List<Handle> {
  var found = List<Handle>()
  for index, pose in poses {
    if index == chosen { continue }
    found.push(Handle { index, hold: :slide, at: middle(pose), radius: radius * 0.85 })
  }

  found.push(Handle { index: chosen, hold: :slide, at: middle(poses[chosen]), radius })
  if has_knobs {
    for at in knobs(poses[chosen]) {
      found.push(Handle { index: chosen, hold: :turn, at, radius })
    }
  }

  found
}

// The walls' grips are as near as they can be to this point, which is far from the usual poses.
const out_of_the_way = Point { x: 150.0, y: 420.0 }

// These go beneath the poses' handles. Holding one leaves the same pose chosen.
pub fn wall_handles(corridor: Corridor, chosen: Int, radius: F64) -> List<Handle> {
  :hallway(widths) = corridor else return []
  Opening.all.map(opening => Handle {
    index: chosen,
    hold: :wall(opening),
    at: nearest_on_edge(widths, opening, out_of_the_way),
    radius: radius * 0.75,
  })
}

fn nearest_on_edge(widths: Widths, opening: Opening, point: Point) -> Point {
  edge = F64(edge_of(widths, opening))
  doorway = F64(edge_of(widths, :first_hall) + door_thickness / 2)
  match opening {
    :first_hall => Point { x: min(point.x, F64(edge_of(widths, :door))), y: edge }
    :door => Point { x: edge, y: doorway }
    :last_hall => Point { x: edge, y: max(point.y, doorway) }
  }
}

fn wall_at(point: Point, reach: F64, corridor: Corridor) -> Opening? {
  :hallway(widths) = corridor else return none
  distances = Opening.all.map(it => (it, nearest_on_edge(widths, it, point).distance_to(point)))
  (opening, distance) = try distances.min_by(it => it.1)
  if distance <= reach { opening } else { none }
}

// A hold on the pose at `index` or on a wall. It was taken at the point `from`, when the pose was
// `original`, in `original_corridor`.
pub type Grip {
  pub readonly plan: Plan,
  pub readonly index: Int,
  pub readonly hold: Hold,
  from: Point,
  original: Pose,
  original_corridor: Corridor,
}

fn Grip.new(plan: Plan, index: Int, hold: Hold, from: Point) -> Grip {
  Grip {
    plan,
    index,
    hold,
    from,
    original: plan.route.poses[index],
    original_corridor: plan.corridor,
  }
}

// A press takes the handle that shows there, or else the nearest one in reach. Failing that it may
// take an inner wall of Your Hallway, or else the block, which stands for the chosen pose.
pub fn grip_at(
  point: Point,
  reach: F64,
  shown: [Handle],
  plan: Plan,
  chosen: Int,
  block: Placement,
) -> Grip? {
  in_reach = shown.reversed().filter(it => it.at.distance_to(point) <= reach)
  taken = in_reach.first_where(it => it.at.distance_to(point) <= it.radius)
    else in_reach.min_by(it => it.at.distance_to(point))
  if taken is some(handle) { return Grip(plan, handle.index, handle.hold, point) }

  // The block fills the hall, so a wall has less reach than a handle.
  if wall_at(point, reach / 2.0, plan.corridor) is some(opening) {
    return Grip(plan, chosen, :wall(opening), point)
  }

  if is_on_block(block, point) { Grip(plan, chosen, :slide, point) } else { none }
}

pub fn Grip.drag_to(edit self, point: Point) {
  // Wherever the pointer goes, only the pose or the wall that's held can move.
  claim @index == old @index and @hold == old @hold
  claim if @hold is :wall(_) {
    @plan.route == old @plan.route
  } else {
    @plan.corridor == old @plan.corridor
  }

  claim @plan.route.poses.size == old @plan.route.poses.size
  claim every other, unmoved in old @plan.route.poses {
    other == @index or @plan.route.poses[other] == unmoved
  }

  match @hold {
    :slide => @plan.route.poses[@index] = @slid_to(point)
    :turn => @plan.route.poses[@index] = @turned_to(point)
    :wall(opening) => @plan.corridor = @resized_to(opening, point)
  }
}

// This goes by the widths that the drag began with, so a door that narrows on the way comes back.
fn Grip.resized_to(self, opening: Opening, point: Point) -> Corridor {
  :hallway(widths) = @original_corridor else return @original_corridor
  gain = if opening is :first_hall { point.y - @from.y } else { @from.x - point.x }
  :hallway(widths.setting(opening, widths.at(opening) + nearest(gain)))
}

fn Grip.slid_to(self, point: Point) -> Pose {
  (right, down) = (nearest(point.x - @from.x), nearest(point.y - @from.y))
  if right == 0 and down == 0 { return @original }
  x = @original.x + right
  y = snapped(@original.y + down, @plan.corridor.start().y)
  finish = @plan.corridor.finish()
  if finish.angle == 90 {
    Pose(snapped(x, finish.x), y, @original.angle)
  } else {
    Pose(x, snapped(y, finish.y), @original.angle)
  }
}

fn Grip.turned_to(self, point: Point) -> Pose {
  aim = @original.angle + nearest(bearing(@original, point) - bearing(@original, @from))

  // It goes the short way from its latest angle, so that it never jumps by a full turn.
  latest = @plan.route.poses[@index].angle
  angle = latest + (aim - latest + 180).floor_mod(360) - 180
  if angle == @original.angle { return @original }
  Pose(@original.x, @original.y, snapped(angle, (angle + 45).floor_div(90) * 90))
}

fn bearing(pose: Pose, point: Point) -> F64 {
  (point.y - F64(pose.y)).atan2(point.x - F64(pose.x)).to_degrees()
}

fn snapped(value: Int, target: Int) -> Int {
  if (value - target).abs() <= snap_distance { target } else { value }
}
