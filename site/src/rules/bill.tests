import ../samples {
  Wobble, nothing_left, piece_shaved_later, plan_of, trimmed_and_nothing_left, trimmed_pieces,
  two_halves, two_uneven_pieces,
}
import ./block { columns, rows }
import ./corridor { fixed_corridors }
import ./route { Shift }

expect costliest_moment([0, 7, 3, 9, 9, 2]) == 3
expect costliest_moment([0, 0]) == 0

fn is_there(fate: Fate, moment: Int) -> Bool {
  if fate is :shaved(cut) { cut > moment } else { fate != :trimmed }
}

// The cells that can be reached from the sofa's as a moment ends, by way of foam that's still
// there.
fn reached(fates: [Fate], moment: Int) -> List<Bool> {
  var is_reached = fates.map(fate => fate is :kept)
  var found = List.filled_by(cell_count, cell => cell).filter(cell => is_reached[cell])
  while found.pop() is some(cell) {
    for (right, down) in [(1, 0), (-1, 0), (0, 1), (0, -1)] {
      (column, row) = (cell % columns + right, cell / columns + down)
      if not (0 <= column < columns and 0 <= row < rows) { continue }
      next = row * columns + column
      if is_reached[next] or not is_there(fates[next], moment) { continue }
      is_reached[next] = true
      found.push(next)
    }
  }

  is_reached
}

// A slow model, which plays the trip forward and looks at the whole block after every moment.
fn expect_a_fair_bill(plan: Plan) {
  bill = bill_for(plan)
  fates = bill.sofa.fates
  var charges = List<Int?>.filled(cell_count, none)
  for moment in 0..Trip(plan).moment_count() {
    is_reached = reached(fates, moment)
    var shaved = 0, broken = 0
    for cell, fate in fates {
      if charges[cell] is not none or fate is :trimmed { continue }
      if not is_there(fate, moment) {
        shaved += 1
        charges[cell] = moment
      } else if bill.sofa.score > 0 and not is_reached[cell] {
        broken += 1
        charges[cell] = moment
      }
    }

    expect bill.losses[moment] == shaved + broken
    expect bill.broken_away(moment) == broken
  }

  expect bill.charges == charges
    and bill.losses.sum() + bill.sofa.trimmed_count() + bill.sofa.score == 8500
}

// The back piece is the sofa, the front one is, a piece is shaved after it breaks, and none is
// left. The last two are trimmed first.
const rough_trips: List<Text> = [
  two_halves,
  two_uneven_pieces,
  piece_shaved_later,
  nothing_left,
  trimmed_pieces,
  trimmed_and_nothing_left,
]

test "however a block breaks, each lost cell is charged to the moment that loses it" (
  right: Wobble,
  down: Wobble,
  clockwise: Wobble,
) {
  set_time_limit(5m)
  var plan = plan_of(each(rough_trips))
  index = plan.route.poses.size / 2
  pose = plan.route.poses[index].shifted(Shift { right, down, clockwise })
  plan.route = plan.route.replacing(index, pose)
  expect_a_fair_bill(plan)
}

test "however wild the plan, its bill is as fair" (plan: Plan) {
  set_time_limit(5m)
  expect_a_fair_bill(plan)
}

test "a first route's bill is fair" {
  set_time_limit(120s)
  expect_a_fair_bill(each(fixed_corridors).first_plan())
}
