// The block's glide from the start, through each pose, to the finish. The way from one stop to the
// next is a leg, on which the block slides and turns at a steady rate. Time is counted in moments.
import ./block { cell_cm, columns, rows }
import ./contact { Frame, Length, Step, Vector, units_per_cm }
import ./corridor { Plan }
import ./route { Pose }

pub const moments_per_leg = 20

// A pose that may lie between whole centimeters and degrees.
pub data Placement { x: F64, y: F64, angle: F64 }

pub fn Placement.new(pose: Pose) -> Placement {
  Placement { x: F64(pose.x), y: F64(pose.y), angle: F64(pose.angle) }
}

pub fn Placement.nearest_pose(self) -> Pose { Pose(nearest(@x), nearest(@y), nearest(@angle)) }

pub fn nearest(number: F64) -> Int {
  number.round().to_int() else panic("the number isn't finite")
}

fn between(from: Pose, to: Pose, share: F64) -> Placement {
  Placement {
    x: F64(from.x) + F64(to.x - from.x) * share,
    y: F64(from.y) + F64(to.y - from.y) * share,
    angle: F64(from.angle) + F64(to.angle - from.angle) * share,
  }
}

fn in_units(x: F64, y: F64) -> Vector {
  scale = F64(units_per_cm)
  Vector { x: Length(nearest(x * scale)), y: Length(nearest(y * scale)) }
}

pub fn Placement.frame(self) -> Frame {
  turn = @angle.to_radians()
  middle = in_units(@x, @y)
  along = in_units(turn.cos() * F64(cell_cm), turn.sin() * F64(cell_cm))
  across = Vector { x: -along.y, y: along.x }
  origin = Vector {
    x: middle.x - columns / 2 * along.x - rows / 2 * across.x,
    y: middle.y - columns / 2 * along.y - rows / 2 * across.y,
  }

  Frame { origin, along, across }
}

pub data Trip { stops: List<Pose>, has_lineup: Bool = false } where stops.size >= 2

pub fn Trip.new(plan: Plan) -> Trip {
  spec poses = plan.route.poses
  claim result.has_lineup == (plan.corridor.lineup() is not none)
  claim result.stops.size == poses.size + if result.has_lineup { 3 } else { 2 }
  claim result.stops.first() == plan.corridor.start()
    and result.stops.last() == plan.corridor.finish()
  claim every index, pose in poses { result.stops[index + 1] == pose }
  claim if result.has_lineup { result.stops[poses.size + 1] == plan.corridor.lineup() }

  lineup = plan.corridor.lineup()
  var stops = [plan.corridor.start()] + plan.route.poses
  if lineup is some(pose) { stops.push(pose) }
  stops.push(plan.corridor.finish())
  Trip { stops, has_lineup: lineup is not none }
}

pub fn Trip.moment_count(self) -> Int { (@stops.size - 1) * moments_per_leg }

// When the block reaches the route's pose with this index.
pub fn time_of_pose(index: Int) -> F64 { F64((index + 1) * moments_per_leg) }

// Where the block is after `time` moments.
pub fn Trip.placement_at(self, time: F64) -> Placement {
  legs = time / F64(moments_per_leg)
  leg = legs.floor().to_int_clamped(0, @stops.size - 2)
  between(@stops[leg], @stops[leg + 1], legs - F64(leg))
}

// The trip as straight steps, and the moment that each belongs to.
pub data Motion { steps: List<Step> = [], moments: List<Int> = [] }

// Whether the first step begins at `start`, and each other one where the step before it ends.
spec fn is_unbroken(steps: [Step], start: Frame) -> Bool {
  every i, step in steps {
    step.from == if i == 0 { start } else { steps[i - 1].to }
  }
}

spec fn skips_none(moments: [Int]) -> Bool {
  every i in 1..moments.size { 0 <= moments[i] - moments[i - 1] <= 1 }
}

// Whether the block is at a leg's own stop as each later leg begins.
spec fn calls_at_each(stops: [Pose], steps: [Step], moments: [Int]) -> Bool {
  moments.size == steps.size and every i in 1..steps.size {
    leg = moments[i] / moments_per_leg
    if leg != moments[i - 1] / moments_per_leg {
      0 <= leg < stops.size and steps[i].from == Placement(stops[leg]).frame()
    }
  }
}

// No step turns by more than a degree, which keeps every point of the block within a fifth of a
// millimeter of its true curve.
pub fn Trip.motion(self) -> Motion {
  spec steps = result.steps
  spec moments = result.moments

  // The block never jumps, so it can't get past a wall between two steps.
  claim is_unbroken(steps, Placement(@stops[0]).frame())

  // It takes no short cut past a stop, and doesn't halt before the last one.
  claim calls_at_each(@stops, steps, moments)
  claim steps.last()?.to == Placement(@stops[@stops.size - 1]).frame()

  // The moments run in order from the first to the last, and none is skipped.
  claim moments.size == steps.size
  claim moments.first() == 0 and moments.last() == @moment_count() - 1
  claim skips_none(moments)

  var motion = Motion {}
  var from = Placement(@stops[0]).frame()
  spec start = from
  for moment in 0..@moment_count() {
    invariant (motion.moments.last() else -1) == moment - 1
    invariant calls_at_each(@stops, motion.steps, motion.moments)
    invariant if moment % moments_per_leg == 0 {
      from == Placement(@stops[moment / moments_per_leg]).frame()
    }

    leg = moment / moments_per_leg
    turn = (@stops[leg + 1].angle - @stops[leg].angle).abs()
    parts = max(1, turn.ceil_div(moments_per_leg))
    for part in 1..=parts {
      invariant is_unbroken(motion.steps, start) and from == (motion.steps.last()?.to else start)
      invariant (motion.moments.last() else -1) == if part == 1 { moment - 1 } else { moment }

      // Each leg begins at its own stop.
      invariant calls_at_each(@stops, motion.steps, motion.moments)
      invariant if part == 1 and moment % moments_per_leg == 0 {
        from == Placement(@stops[leg]).frame()
      }

      // And it ends at the next one.
      invariant if part > parts and (moment + 1) % moments_per_leg == 0 {
        from == Placement(@stops[leg + 1]).frame()
      }

      ends_leg = part == parts and (moment + 1) % moments_per_leg == 0
      time = F64(moment) + F64(part) / F64(parts)
      to = if ends_leg { Placement(@stops[leg + 1]).frame() } else { @placement_at(time).frame() }
      motion.steps.push(Step { from, to })
      motion.moments.push(moment)
      from = to
    }
  }

  motion
}
