import ../samples {
  Wobble, fine_sofa, fine_squeeze, friends_squeeze, hooked_sofa, plan_of, round_the_corner,
}
import ./block { columns }
import ./contact { Wall, units_per_cm }
import ./corridor { Corridor, fixed_corridors }
import ./route { Pose, Shift }
import ./trip { nearest }
import ./widths { Widths, first_widths }

test "turning on the spot leaves the cells that lie wholly in both halls at every angle" {
  // A cell that's further than 50 cm from the middle hits an outer wall, unless it points at the
  // inner corner halfway through. That corner is 70.7 cm away.
  sofa = carve_sofa(round_the_corner([Pose(480, 100, 0), Pose(480, 100, 90)]))
  for cell, fate in sofa.fates {
    x = (cell % columns - 85) * 2
    y = (cell / columns - 25) * 2
    furthest = max(x * x, (x + 2) * (x + 2)) + max(y * y, (y + 2) * (y + 2))
    if furthest < 2500 { expect fate == :kept }
    if furthest > 2520 and y < 0 { expect fate is :shaved(_) }
  }
}

test "a trip through the wall leaves nothing" {
  sofa = carve_sofa(round_the_corner([Pose(100, 400, 0)]))
  expect sofa.score == 0 and sofa.offcut_count() == 0 and sofa.shaved_count() == 8500
}

test "when the corner cuts the block in two, only one half counts" {
  sofa = carve_sofa(round_the_corner([Pose(330, 100, 0), Pose(390, 190, 45), Pose(480, 250, 90)]))
  expect sofa.score >= sofa.offcut_count() > 100
  expect sofa.fates.count(fate => fate is :kept) == sofa.score
  expect sofa.score == 2131 and score(sofa.plan) == 2131
}

fn sofa_of(link: Str) -> Sofa { carve_sofa(plan_of(link)) }

test "an arm that's hooked over The Squeeze's inner corner is shaved off" {
  sofa = sofa_of(hooked_sofa)
  expect sofa.score == 3207 and sofa.shaved_count() == 5293
  expect sofa_of(fine_squeeze).score == 3269
}

test "a sofa that's still turning on its last leg ends no deeper than the last hall" {
  sofa = sofa_of("squeeze_600.100.0_585.170.30_540.220.60")
  for cell, fate in sofa.fates {
    if fate is :kept { expect cell / columns < 35 }
  }

  expect sofa.score == 1530
}

test "a route with no hook loses nothing in the last hall" {
  expect fixed_corridors.map(it => score(it.first_plan())) == [3732, 2303, 2920, 3696]
  expect sofa_of(friends_squeeze).score == 3261
  expect sofa_of("squeeze_404.116.8_435.156.45_476.184.86").score == 3111
  expect sofa_of(fine_sofa).score == 5389
}

// How far a point is inside the walls, in centimeters. In a hallway it's negative.
fn depth_in(walls: [Wall], x: F64, y: F64) -> F64 {
  scale = F64(units_per_cm)
  var deepest = -1000.0
  for wall in walls {
    outside_x = max(F64(wall.left) / scale - x, x - F64(wall.right) / scale)
    outside_y = max(F64(wall.top) / scale - y, y - F64(wall.bottom) / scale)
    deepest = max(deepest, -max(outside_x, outside_y))
  }

  deepest
}

// A slow model in floats: how deep a cell's middle is in the walls.
fn depth_of(at: Placement, walls: [Wall], column: Int, row: Int) -> F64 {
  (sin, cos) = (at.angle.to_radians().sin(), at.angle.to_radians().cos())
  (x, y) = (F64(column * 2 - 169), F64(row * 2 - 49))
  depth_in(walls, at.x + x * cos - y * sin, at.y + x * sin + y * cos)
}

fn depth_at(trip: Trip, walls: [Wall], cell: Int, time: F64) -> F64 {
  depth_of(trip.placement_at(time), walls, cell % columns, cell / columns)
}

fn wobbled(corridor: Corridor, wobbles: [(Wobble, Wobble, Wobble)]) -> Plan {
  var plan = corridor.first_plan()
  for i, (right, down, clockwise) in wobbles {
    index = i % plan.route.poses.size
    pose = plan.route.poses[index].shifted(Shift { right, down, clockwise })
    plan.route = plan.route.replacing(index, pose)
  }

  plan
}

test "cells are lost at the walls and nowhere else" (
  corridor: Corridor,
  wobbles: List<(Wobble, Wobble, Wobble)>,
  offset: u8,
) {
  plan = wobbled(corridor, wobbles)
  (sofa, trip, walls) = (carve_sofa(plan), Trip(plan), corridor.walls())
  expect sofa.score + sofa.offcut_count() + sofa.shaved_count() + sofa.trimmed_count() == cell_count

  // A cell's middle is 1 cm from its sides, and 1.42 cm from its corners.
  for cell in Int(offset)..cell_count by 257 {
    expect (sofa.fates[cell] is :trimmed) == (depth_at(trip, walls, cell, 0.0) > 0.0)
    if sofa.fates[cell] is :trimmed { continue }
    lost_at = if sofa.fates[cell] is :shaved(moment) { moment } else { trip.moment_count() }
    for tick in 0..=lost_at * 7 { expect depth_at(trip, walls, cell, F64(tick) / 7.0) < -0.69 }
    if lost_at < trip.moment_count() {
      times = List.filled_by(201, tick => F64(lost_at) + F64(tick) / 200.0)
      expect times.any(time => depth_at(trip, walls, cell, time) > -1.5)
    }
  }
}

// How much air there is between a cell's whole square and the walls, measured across the sides of
// either. That's at least the true distance divided by √2. Where they overlap, it's negative.
fn clearance(at: Placement, walls: [Wall], cell: Int) -> F64 {
  (sin, cos) = (at.angle.to_radians().sin(), at.angle.to_radians().cos())
  (along, across) = (F64(cell % columns * 2 - 169), F64(cell / columns * 2 - 49))
  scale = 2.0 * F64(units_per_cm)
  var least = 1000.0
  for wall in walls {
    x = at.x + along * cos - across * sin - F64(wall.left + wall.right) / scale
    y = at.y + along * sin + across * cos - F64(wall.top + wall.bottom) / scale
    var widest = -1000.0
    for (right, down) in [(1.0, 0.0), (0.0, 1.0), (cos, sin), (-sin, cos)] {
      cell_reach = (right * cos + down * sin).abs() + (down * cos - right * sin).abs()
      wall_span =
        right.abs() * F64(wall.right - wall.left) + down.abs() * F64(wall.bottom - wall.top)
      widest = max(widest, (x * right + y * down).abs() - cell_reach - wall_span / scale)
    }

    least = min(least, widest)
  }

  least
}

// Whether a cell's clearance falls below `cm` at some time in a moment of the true glide.
fn comes_within(cm: F64, trip: Trip, walls: [Wall], cell: Int, moment: Int) -> Bool {
  (from, to) = (trip.placement_at(F64(moment)), trip.placement_at(F64(moment + 1)))
  top_speed =
    (to.x - from.x).hypot(to.y - from.y) + 178.0 * (to.angle - from.angle).abs().to_radians()
  var share = 0.0
  loop {
    air = clearance(trip.placement_at(F64(moment) + share), walls, cell)
    if air < cm { return true }
    if share == 1.0 { return false }
    share = min(1.0, share + (air - cm + 0.001) / top_speed)
  }
}

// Checks every `stride`th cell. The steps are straight and the glide is curved, so each way there's
// a little slack: 0.2 mm into a wall, and 0.7 mm of clearance, which is under 1 mm of distance.
fn expect_a_close_shave(plan: Plan, first: Int, stride: Int) {
  (sofa, trip, walls) = (carve_sofa(plan), Trip(plan), plan.corridor.walls())
  for cell in first..cell_count by stride {
    if sofa.fates[cell] is :trimmed {
      expect clearance(trip.placement_at(0.0), walls, cell) < -1.99
      continue
    }

    lost_at = if sofa.fates[cell] is :shaved(moment) { moment } else { trip.moment_count() }
    for tick in 0..=lost_at * 3 {
      expect clearance(trip.placement_at(F64(tick) / 3.0), walls, cell) > -0.02
    }

    if lost_at < trip.moment_count() { expect comes_within(0.07, trip, walls, cell, lost_at) }
  }
}

test "on a first route, each cell lasts until it's within a millimeter of a wall, and no longer" {
  set_time_limit(5m)
  expect_a_close_shave(each(Level.all).corridor(first_widths).first_plan(), 0, 1)
}

test "however wild the plan, the shave is as close" (plan: Plan, first: u8) {
  set_time_limit(5m)
  expect_a_close_shave(plan, first, 257)
}

type Lead = Int where -120 <= it <= 120

test "the sofa could slide straight on from its finish" (
  corridor: Corridor,
  wobbles: List<(Wobble, Wobble, Wobble)>,
  lead: Lead,
) {
  set_time_limit(5m)

  // Moving every pose along the block's length carves the sofa from nearer one of its ends.
  var plan = wobbled(corridor, wobbles)
  for index, pose in copy plan.route.poses {
    turn = F64(pose.angle).to_radians()
    shift = Shift { right: nearest(F64(lead) * turn.cos()), down: nearest(F64(lead) * turn.sin()) }
    plan.route = plan.route.replacing(index, pose.shifted(shift))
  }

  (trip, walls) = (Trip(plan), corridor.walls())
  finish = trip.placement_at(F64(trip.moment_count()))
  fates = carve_sofa(plan).fates

  // A row's hindmost cell passes through the places of all the others.
  for row in 0..rows {
    hindmost = fates[row * columns..(row + 1) * columns].find(:kept) else continue
    for column in hindmost..2 * columns { expect depth_of(finish, walls, column, row) < -0.99 }
  }
}

test "each finish has the frame that the proof of sliding on takes it to have" {
  for level in Level.all {
    for first_hall in 60..=150 by 2 {
      corridor = level.corridor(first_widths.setting(:first_hall, first_hall))
      expect Placement(corridor.finish()).frame() == finish_frame(corridor)
    }
  }
}

test "however wild the plan, its last step ends at the finish" (plan: Plan) {
  expect Trip(plan).motion().steps.last()?.to == finish_frame(plan.corridor)
}

test "however wild the plan, every cell is accounted for" (plan: Plan) {
  sofa = carve_sofa(plan)
  expect sofa.score + sofa.offcut_count() + sofa.shaved_count() + sofa.trimmed_count() == cell_count

  // Every corridor has a corner, and Gerver's sofa is the largest that gets round one whose halls
  // are a meter wide.
  is_roomier = plan.corridor is :hallway(widths) and max(widths.first_hall, widths.last_hall) > 100
  expect is_roomier or sofa.score <= 5548
}

test "the first route's sofa follows Your Hallway's widths" {
  (widths, cells) = each(
    ("100-80-120", 3148),
    ("90-76-120", 2830),
    ("100-76-120", 3014),
    ("100-120-120", 3746),
    ("100-70-70", 2285),
    ("150-70-70", 2292),
    ("100-100-102", 3733),
    ("100-100-100", 3732),
    ("60-60-60", 1598),
  )
  expect sofa_of("hallway-{widths}_430.100.0_470.110.45_480.150.90").score == cells
}

test "whatever the route, just the rows that don't fit the first hall are trimmed" (plan: Plan) {
  first_hall = if plan.corridor is :hallway(widths) { widths.first_hall } else { 100 }
  for cell, fate in carve_sofa(plan).fates {
    expect (fate is :trimmed) == ((cell / columns + 1) * 2 > first_hall)
  }
}

test "every hallway's start has the frame that the proof of trimming takes it to have" (
  widths: Widths,
) {
  expect Placement(Corridor.hallway(widths).start()).frame() == hallway_start_frame
}
