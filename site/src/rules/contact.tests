const wall = Wall { left: 100, top: 100, right: 200, bottom: 200 }

// A block whose cells are ten units across.
fn upright(x: Length, y: Length) -> Frame {
  Frame { origin: Vector { x, y }, along: Vector { x: 10, y: 0 }, across: Vector { x: 0, y: 10 } }
}

// A block whose first cell is a diamond, with its top at (x, y).
fn tilted(x: Length, y: Length) -> Frame {
  Frame {
    origin: Vector { x, y },
    along: Vector { x: 10, y: 10 },
    across: Vector { x: -10, y: 10 },
  }
}

fn first_cell_meets(from: Frame, to: Frame) -> Bool { Step { from, to }.meets(wall, 0, 0) }

test "a cell may slide along a wall, but not one unit into it" {
  expect not first_cell_meets(upright(0, 90), upright(300, 90))
  expect first_cell_meets(upright(0, 91), upright(300, 91))
  expect not first_cell_meets(upright(200, 0), upright(200, 300))
  expect first_cell_meets(upright(199, 0), upright(199, 300))
}

test "a cell that cuts a corner meets it, though it begins and ends in the clear" {
  expect first_cell_meets(upright(41, 140), upright(141, 40))
  expect not first_cell_meets(upright(40, 140), upright(140, 40))
}

test "a tilted cell may rest its side on a corner" {
  expect not first_cell_meets(tilted(95, 85), tilted(95, 85))
  expect first_cell_meets(tilted(96, 85), tilted(96, 85))
}

test "each cell is judged where it lies in the block" {
  still = Step { from: upright(0, 50), to: upright(0, 50) }
  expect still.meets(wall, 10, 5) and still.meets(wall, 19, 14)
  expect not still.meets(wall, 9, 5) and not still.meets(wall, 10, 4)
  expect not still.meets(wall, 20, 14) and not still.meets(wall, 19, 15)
}
