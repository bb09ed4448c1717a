import ./level_state { Origin }
import ./sofa { score }
import ./widths { Widths }

expect Level.all.map(destinations)
  == [[:squeeze, :hallway], [:corner, :hallway], [], [], [:corner, :squeeze]]

const narrow = Corridor.hallway(Widths { first_hall: 90, door: 76, last_hall: 120 })

test "a carried route keeps its origin, and takes the other corridor's walls" {
  origin = each(Origin.all)
  attempt = Attempt { plan: Corridor.squeeze.first_plan(), origin }
  carried = carry(attempt, narrow.first_plan()) else panic("the poses differ")
  expect carried.origin == origin and carried.plan.corridor == narrow
  expect carried.plan.route == attempt.plan.route and score(carried.plan) == 2852
}

test "nothing is carried to a corridor that has those poses" {
  attempt = Attempt { plan: Corridor.corner.first_plan(), origin: each(Origin.all) }
  expect carry(attempt, narrow.first_plan()) is none
}
