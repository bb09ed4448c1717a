import ../samples { fine_dogleg, fine_landing, fine_sofa, fine_squeeze, plan_of }
import ./corridor { fixed_corridors }
import ./nudge { best_nudge }
import ./sofa

expect stars(:corner, 5199) == 1 and stars(:corner, 5200) == 2
expect next_goal(:corner, 5200) == 5385 and next_goal(:corner, 5385) is none
expect [0, 1, 2].map(star => percent_toward(:corner, star, 4850)) == [100, 50, 0]

test "each goal earns one more star, from its very score" {
  corridor = each(fixed_corridors)
  for earned, goal in goals(corridor) {
    expect stars(corridor, goal - 1) == earned and next_goal(corridor, goal - 1) == goal
    expect stars(corridor, goal) == earned + 1
  }
}

test "each first route makes a sofa, but earns no star" {
  corridor = each(fixed_corridors)
  expect 2000 < sofa.score(corridor.first_plan()) < goals(corridor)[0]
}

test "all three stars can be earned" {
  plan = plan_of(each(fine_sofa, fine_squeeze, fine_dogleg, fine_landing))
  expect stars(plan.corridor, sofa.score(plan)) == 3
}

test "only taking nudges from The Squeeze's first route doesn't earn its third star" {
  set_time_limit(5m)
  var plan = Corridor.squeeze.first_plan()
  while best_nudge(plan) is some(nudge) { plan = nudge.to }
  expect stars(:squeeze, sofa.score(plan)) == 2
}
