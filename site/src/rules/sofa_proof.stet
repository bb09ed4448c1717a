part of sofa

proof fn each_cell_has_one_fate(fates: [Fate]) {
  claim fates.size
    == fates.count(fate => fate is :kept)
      + fates.count(fate => fate is :offcut)
      + fates.count(fate => fate is :shaved(_))
      + fates.count(fate => fate is :trimmed)

  if fates.size > 0 { each_cell_has_one_fate(fates[..fates.size - 1]) }
}

// What's left fits. No point of a surviving cell is inside any wall at any instant of any step.
pub proof fn fits_the_whole_trip(plan: Plan, step: Step, wall: Wall, it: Speck) {
  spec cell = Int(it.row) * columns + it.column

  require Trip(plan).motion().steps.has(step), plan.corridor.walls().has(wall)
  require step.meets(wall, it.column, it.row) returns _
  require it.column < columns, it.row < rows, carve_sofa(plan).fates[cell].gets_through()

  claim not is_in_wall(step, wall, it)

  prove not is_hit(plan.corridor.walls(), step, cell)
  stays_out_of_the_wall(step, wall, it)
}

const hallway_start_frame = Placement(Corridor.hallway(first_widths).start()).frame()

// No route could save a row that doesn't fit the first hall, and no other row is trimmed.
pub proof fn trims_what_cannot_fit(plan: Plan, column: u8, row: u8) {
  spec first = Trip(plan).motion().steps[0]
  spec first_hall = if plan.corridor is :hallway(widths) { Int(widths.first_hall) } else { 100 }

  // The prover can't work out a cosine, so the build does that.
  require plan.corridor is not :hallway(_)
    or Placement(plan.corridor.start()).frame() == hallway_start_frame
  require Trip(plan).motion() returns _
  require every wall in plan.corridor.walls() { first.meets(wall, column, row) returns _ }
  require column < columns, row < rows, carve_sofa(plan) returns _

  claim (carve_sofa(plan).fates[Int(row) * columns + column] is :trimmed)
    == ((Int(row) + 1) * 2 > first_hall)

  cell = Int(row) * columns + column
  prove cell / columns == row and cell % columns == column
  prove (row >= plan.corridor.fitting_rows()) == ((Int(row) + 1) * 2 > first_hall)
  if (Int(row) + 1) * 2 > first_hall {
    inner_wall = plan.corridor.walls()[2]
    middle = Speck { column, row, along: 1, across: 1, time: 0, whole: 2 }
    prove is_in_wall(first, inner_wall, middle)
    if not first.meets(inner_wall, column, row) { stays_out_of_the_wall(first, inner_wall, middle) }
    prove is_hit(plan.corridor.walls(), first, cell)
  }
}

const first_finish_frames: List<Frame> =
  Level.all.map(it => Placement(it.corridor(first_widths).finish()).frame())

// Where the block lies at a finish. Your Hallway's moves down as its first hall widens.
fn finish_frame(corridor: Corridor) -> Frame {
  var frame = first_finish_frames[Int(corridor.level())]
  if corridor is :hallway(widths) {
    frame.origin.y += (widths.first_hall - first_widths.first_hall) * units_per_cm
  }

  frame
}

// Whether a step slides the block straight ahead, by any distance.
spec fn is_straight_on(step: Step) -> Bool {
  (from, to) = (step.from, step.to)
  (x, y) = (to.origin.x - from.origin.x, to.origin.y - from.origin.y)
  to.along == from.along
    and to.across == from.across
    and x * from.across.x + y * from.across.y == 0
    and x * from.along.x + y * from.along.y >= 0
}

// No sofa is stuck. Whatever reaches the finish could slide straight on without meeting a wall.
pub proof fn slides_on_from_the_finish(plan: Plan, wall: Wall, onward: Step, column: u8, row: u8) {
  spec steps = Trip(plan).motion().steps
  spec last = steps[steps.size - 1]

  // The prover can't work out a cosine, so the build does that, and a test checks every finish.
  require Placement(plan.corridor.finish()).frame() == finish_frame(plan.corridor)
  require Trip(plan).motion() returns _
  require last.meets(wall, column, row) returns _

  require plan.corridor.walls().has(wall), column < columns, row < rows
  require carve_sofa(plan).fates[Int(row) * columns + column].gets_through()
  require onward.from == last.to, is_straight_on(onward)

  claim not onward.meets(wall, column, row)

  prove not is_hit(plan.corridor.walls(), last, Int(row) * columns + column)
  prove not last.meets(wall, column, row)
  stays_clear(plan.corridor, wall, last, onward, column, row)
}

// At the finish the cells line up with the walls. So a cell whose middle is out of a wall is wholly
// beside it or past it.
proof fn stays_clear(
  corridor: Corridor,
  wall: Wall,
  last: Step,
  onward: Step,
  column: u8,
  row: u8,
) {
  require corridor.walls().has(wall), column < columns, row < rows
  require last.to == finish_frame(corridor), not last.meets(wall, column, row)
  require onward.from == last.to, is_straight_on(onward)
  claim any face in wall_faces { onward.stays_beyond(wall, face, column, row) }

  stays_out_of_the_wall(last, wall, Speck { column, row, along: 1, across: 1, time: 2, whole: 2 })
}
