part of contact

// A point of one cell, at an instant of a step. `along`, `across` and `time` are fractions of
// `whole`, so they can be as fine as you like.
pub data Speck { column: u8, row: u8, along: Int, across: Int, time: Int, whole: Int }
  where whole > 0 and 0 <= along <= whole and 0 <= across <= whole and 0 <= time <= whole

// The speck's place in a frame, times `whole`.
spec fn x_in(frame: Frame, it: Speck) -> Int {
  it.whole * (frame.origin.x + it.column * frame.along.x + it.row * frame.across.x)
    + it.along * frame.along.x
    + it.across * frame.across.x
}

spec fn y_in(frame: Frame, it: Speck) -> Int {
  it.whole * (frame.origin.y + it.column * frame.along.y + it.row * frame.across.y)
    + it.along * frame.along.y
    + it.across * frame.across.y
}

// A value partway through the step, times `whole`.
spec fn partway(from: Int, to: Int, it: Speck) -> Int { (it.whole - it.time) * from + it.time * to }

spec fn is_inside(wall: Wall, x: Int, y: Int, scale: Int) -> Bool {
  wall.left * scale < x < wall.right * scale and wall.top * scale < y < wall.bottom * scale
}

pub spec fn is_in_wall(step: Step, wall: Wall, it: Speck) -> Bool {
  x = partway(x_in(step.from, it), x_in(step.to, it), it)
  y = partway(y_in(step.from, it), y_in(step.to, it), it)
  is_inside(wall, x, y, it.whole * it.whole)
}

// If a cell isn't said to meet a wall, then no point of it is inside that wall at any instant.
pub proof fn stays_out_of_the_wall(step: Step, wall: Wall, it: Speck) {
  require not step.meets(wall, it.column, it.row)
  claim not is_in_wall(step, wall, it)

  prove every direction: Vector {
    if step.stays_beyond(wall, direction, it.column, it.row) { not is_in_wall(step, wall, it) }
  } by {
    beyond_throughout(step, wall, direction, it)
  }
}

spec fn reach(wall: Wall, direction: Vector) -> Int {
  max(direction.x * wall.left, direction.x * wall.right)
    + max(direction.y * wall.top, direction.y * wall.bottom)
}

spec fn is_beyond(wall: Wall, direction: Vector, x: Int, y: Int, scale: Int) -> Bool {
  direction.x * x + direction.y * y >= reach(wall, direction) * scale
}

proof fn beyond_throughout(step: Step, wall: Wall, direction: Vector, it: Speck) {
  require step.stays_beyond(wall, direction, it.column, it.row)
  claim not is_in_wall(step, wall, it)

  (from_x, from_y) = (x_in(step.from, it), y_in(step.from, it))
  (to_x, to_y) = (x_in(step.to, it), y_in(step.to, it))
  whole_cell_is_beyond(step.from, wall, direction, it)
  whole_cell_is_beyond(step.to, wall, direction, it)
  partway_is_beyond(direction, reach(wall, direction) * it.whole, from_x, from_y, to_x, to_y, it)
  beyond_is_outside(
    wall,
    direction,
    partway(from_x, to_x, it),
    partway(from_y, to_y, it),
    it.whole * it.whole,
  )
}

// No point of a cell is nearer than its nearest corner.
proof fn whole_cell_is_beyond(frame: Frame, wall: Wall, direction: Vector, it: Speck) {
  require Gap(frame, wall, direction).at(it.column, it.row) >= 0
  claim is_beyond(wall, direction, x_in(frame, it), y_in(frame, it), it.whole)

  (along, across) = (frame.along.dot(direction), frame.across.dot(direction))
  prove it.along * along >= it.whole * min(along, 0)
  prove it.across * across >= it.whole * min(across, 0)
}

// A straight path between two points on one side of a line stays on that side.
proof fn partway_is_beyond(
  direction: Vector,
  limit: Int,
  from_x: Int,
  from_y: Int,
  to_x: Int,
  to_y: Int,
  it: Speck,
) {
  spec from = direction.x * from_x + direction.y * from_y
  spec to = direction.x * to_x + direction.y * to_y

  require from >= limit, to >= limit

  claim direction.x * partway(from_x, to_x, it) + direction.y * partway(from_y, to_y, it)
    >= limit * it.whole
}

proof fn beyond_is_outside(wall: Wall, direction: Vector, x: Int, y: Int, scale: Int) {
  require scale > 0, direction.x != 0 or direction.y != 0
  claim not (is_beyond(wall, direction, x, y, scale) and is_inside(wall, x, y, scale))
}
