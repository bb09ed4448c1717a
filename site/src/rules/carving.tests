import ./corridor { Corridor, fixed_corridors }
import ./route { Pose }
import ./trip { Trip }

fn carved(corridor: Corridor, stops: List<Pose>) -> List<Int?> {
  carve(corridor.walls(), Trip { stops }.motion().steps)
}

test "sliding along a straight hallway costs nothing" {
  expect carved(:corner, [Pose(0, 100, 0), Pose(360, 100, 0)]).all(cut => cut is none)
  expect carved(:corner, [Pose(480, 220, 90), Pose(480, 480, 90)]).all(cut => cut is none)
  expect carved(:landing, [Pose(360, 310, 180), Pose(0, 310, 180)]).all(cut => cut is none)
}

test "the whole block fits at every start" {
  corridor = each(fixed_corridors)
  expect carved(corridor, [corridor.start(), corridor.start()]).all(cut => cut is none)
}

test "pushing 40 cm into the end wall takes one column in each of 20 steps" {
  for cell, cut in carved(:corner, [Pose(360, 100, 0), Pose(400, 100, 0)]) {
    column = cell % columns
    expect cut == if column < 150 { none } else { some(169 - column) }
  }
}

test "going round the corner without turning leaves a square meter" {
  cuts = carved(:corner, [Pose(200, 100, 0), Pose(480, 100, 0), Pose(480, 400, 0)])
  for cell, cut in cuts { expect (cut is none) == (60 <= cell % columns < 110) }
}
