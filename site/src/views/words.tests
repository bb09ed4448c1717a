import ../rules/corridor { Corridor }

expect cells(1) == "1 cell" and cells(2500) == "2,500 cells"

test "a moment is placed between its stops" {
  trip = Trip(Corridor.corner.first_plan())
  expect whereabouts(trip, 0) == "leaving the start"
  expect whereabouts(trip, 27) == "35% of the way from pose 1 to pose 2"
  expect whereabouts(trip, 40) == "leaving pose 2"
  expect whereabouts(trip, 79) == "95% of the way from pose 3 to the finish"
  expect whereabouts(trip, 80) == "at the finish"
}
