import ../rules/corridor { Corridor, Plan }
import ../rules/nudge { shifts }

expect cells(1) == "1 cell" and cells(2500) == "2,500 cells"

test "a moment is placed between its stops" {
  trip = Trip(Corridor.corner.first_plan())
  expect whereabouts(trip, 0) == "leaving the start"
  expect whereabouts(trip, 27) == "35% of the way from pose 1 to pose 2"
  expect whereabouts(trip, 40) == "leaving pose 2"
  expect whereabouts(trip, 79) == "95% of the way from pose 3 to the finish"
  expect whereabouts(trip, 80) == "at the finish"
}

test "The Squeeze has a lineup between its last pose and its finish" {
  trip = Trip(Corridor.squeeze.first_plan())
  expect whereabouts(trip, 79) == "95% of the way from pose 3 to the lineup"
  expect whereabouts(trip, 80) == "leaving the lineup"
  expect whereabouts(trip, 90) == "50% of the way from the lineup to the finish"
  expect whereabouts(trip, 100) == "at the finish"
}

test "a shift is told as it looks on the screen" {
  expect instruction(Shift { right: -3 }) == "Slide 3 cm left."
  expect instruction(Shift { clockwise: 1 }) == "Turn 1° clockwise."
  expect instruction(Shift { right: 8, down: -8, clockwise: -8 })
    == "Slide 8 cm right, 8 cm up. Turn 8° counterclockwise."
}

test "no moment's place takes more letters than the longest" (plan: Plan) {
  trip = Trip(plan)
  for moment in 0..trip.moment_count() {
    expect whereabouts(trip, moment).char_count() <= longest_whereabouts(trip).char_count()
  }
}

test "no nudge takes more letters than the longest" {
  expect shifts.map(it => instruction(it).char_count()).max() == longest_instruction.char_count()
}
