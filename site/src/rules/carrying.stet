// Carries a route from one corridor to another that turns the same bend.
import ./corridor { Level, Plan }
import ./progress { Attempt }

const same_bend: List<Level> = [:corner, :squeeze, :hallway]

// Where this level's route can be tried.
pub fn destinations(from: Level) -> List<Level> {
  if same_bend.has(from) { same_bend.filter(it => it != from) } else { [] }
}

// What takes the place of the plan that a corridor shows, or none if it has those poses already.
pub fn carry(attempt: Attempt, onto: Plan) -> Attempt? {
  if attempt.plan.route == onto.route { return none }
  Attempt { ..attempt, plan: Plan { ..onto, route: attempt.plan.route } }
}
