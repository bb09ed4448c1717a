// Decides whether a moving cell meets a wall. It's all in whole numbers, so a block that fits
// exactly loses nothing to rounding.
part contact_proof

pub const units_per_cm = 16_384

// This is some 20 meters, and keeps every product small enough for JavaScript's numbers.
pub const max_length = 33_000_000

pub type Length = Int where -max_length <= it <= max_length
pub data Vector { x: Length, y: Length }

// A solid rectangle. Foam may slide along its edge, but may not go inside.
pub data Wall { left: Length, top: Length, right: Length, bottom: Length }

// Where the block is. `origin` is the outer corner of its first cell, `along` leads to the next
// column, and `across` to the next row.
pub data Frame { origin: Vector, along: Vector, across: Vector }

// A short part of the trip, in which each point of the block moves in a straight line.
pub data Step { from: Frame, to: Frame }

pub const wall_faces = [
  Vector { x: 1, y: 0 },
  Vector { x: -1, y: 0 },
  Vector { x: 0, y: 1 },
  Vector { x: 0, y: -1 },
]

fn Vector.dot(self, other: Vector) -> Int { @x * other.x + @y * other.y }

// How far each cell's nearest corner is beyond a wall, in one direction.
pub data Gap { first: Int, per_column: Int, per_row: Int }

pub fn Gap.new(frame: Frame, wall: Wall, direction: Vector) -> Gap {
  wall_reach = max(direction.x * wall.left, direction.x * wall.right)
    + max(direction.y * wall.top, direction.y * wall.bottom)
  per_column = frame.along.dot(direction)
  per_row = frame.across.dot(direction)
  nearest_corner = frame.origin.dot(direction) + min(per_column, 0) + min(per_row, 0)
  Gap { first: nearest_corner - wall_reach, per_column, per_row }
}

pub fn Gap.at(self, column: Int, row: Int) -> Int { @first + column * @per_column + row * @per_row }

// Whether the whole cell is beyond the wall in this direction, both before and after the step.
pub fn Step.stays_beyond(self, wall: Wall, direction: Vector, column: Int, row: Int) -> Bool {
  (direction.x != 0 or direction.y != 0)
    and Gap(@from, wall, direction).at(column, row) >= 0
    and Gap(@to, wall, direction).at(column, row) >= 0
}

// Whether a line that's parallel to `line` fits between the wall and all that the cell sweeps.
pub fn Step.is_fenced_off(self, wall: Wall, line: Vector, column: Int, row: Int) -> Bool {
  @stays_beyond(wall, Vector { x: -line.y, y: line.x }, column, row)
    or @stays_beyond(wall, Vector { x: line.y, y: -line.x }, column, row)
}

// How far a cell's first corner moves.
pub fn Step.travel(self, column: Int, row: Int) -> Vector {
  x = @to.origin.x
    - @from.origin.x
    + column * (@to.along.x - @from.along.x)
    + row * (@to.across.x - @from.across.x)
  y = @to.origin.y
    - @from.origin.y
    + column * (@to.along.y - @from.along.y)
    + row * (@to.across.y - @from.across.y)
  Vector { x, y }
}

// A cell meets a wall unless a straight line keeps them apart for the whole step. The lines worth
// trying follow the wall's edges, the cell's edges and the cell's path.
pub fn Step.meets(self, wall: Wall, column: Int, row: Int) -> Bool {
  not (wall_faces.any(face => @stays_beyond(wall, face, column, row))
    or @is_fenced_off(wall, @from.along, column, row)
    or @is_fenced_off(wall, @from.across, column, row)
    or @is_fenced_off(wall, @travel(column, row), column, row))
}
