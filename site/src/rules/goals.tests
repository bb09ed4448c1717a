import ./corridor { fixed_corridors }
import ./link
import ./nudge { best_nudge }
import ./sofa

expect stars(:corner, 5199) == 1 and stars(:corner, 5200) == 2
expect next_goal(:corner, 5200) == 5385 and next_goal(:corner, 5385) is none
expect [0, 1, 2].map(star => percent_toward(:corner, star, 4850)) == [100, 50, 0]

test "each goal earns one more star, from its very score" {
  corridor = each(fixed_corridors)
  for earned, goal in goals(corridor) {
    expect stars(corridor, goal - 1) == earned and next_goal(corridor, goal - 1) == goal
    expect stars(corridor, goal) == earned + 1
  }
}

test "each first route makes a sofa, but earns no star" {
  corridor = each(fixed_corridors)
  expect 2000 < sofa.score(corridor.first_plan()) < goals(corridor)[0]
}

test "all three stars can be earned" {
  code = each(
    "corner_367.100.0_410.153.40_441.182.64_480.209.90",
    "squeeze_439.123.10_453.164.33_464.198.57_480.222.90",
    "dogleg_232.100.2_272.133.48_320.156.91_320.293.91_349.325.49_376.380.0",
    "landing_405.170.0_458.230.70_469.245.103_432.277.146_404.310.180",
  )
  plan = link.decode(code) else panic("the code is mistyped")
  expect stars(plan.corridor, sofa.score(plan)) == 3
}

test "only taking nudges from The Squeeze's first route doesn't earn its third star" {
  set_time_limit(5m)
  var plan = Corridor.squeeze.first_plan()
  while best_nudge(plan) is some(nudge) { plan = nudge.to }
  expect stars(:squeeze, sofa.score(plan)) == 2
}
