// Carries a route from one corridor to another that turns the same bend.
import ./corridor { Corridor, Level, Plan }
import ./level_state { Attempt }
import ./progress { Progress, after_change }

const same_bend: List<Level> = [:corner, :squeeze, :hallway]

// Where this level's route can be tried.
pub fn destinations(from: Level) -> List<Level> {
  claim every to: Level {
    result.has(to)
      == (to != from and from is not :dogleg | :landing and to is not :dogleg | :landing)
  }

  if same_bend.has(from) { same_bend.filter(it => it != from) } else { [] }
}

// What takes the place of the plan that a corridor shows, or none if it has those poses already.
pub fn carry(attempt: Attempt, onto: Plan) -> Attempt? {
  claim (result is none) == (attempt.plan.route.poses == onto.route.poses)
  claim if result is some(it) {
    it.plan.route.poses == attempt.plan.route.poses
      and it.plan.corridor == onto.corridor
      and it.origin == attempt.origin
  }

  if attempt.plan.route == onto.route { return none }
  Attempt { ..attempt, plan: Plan { ..onto, route: attempt.plan.route } }
}

// Saving a carried route costs nothing in the level that it came from, and can't turn a friend's
// route into a best of the player's own.
pub proof fn carrying_does_no_harm(
  before: Progress,
  attempt: Attempt,
  onto: Plan,
  after: Progress,
) {
  require destinations(attempt.plan.corridor.level()).has(onto.corridor.level())
  require carry(attempt, onto) is some(carried) and identical(after, after_change(before, carried))

  spec source = attempt.plan.corridor
  claim after.saved(source.level()).latest == before.saved(source.level()).latest
  claim after.best_plan(source) == before.best_plan(source)
  claim after.link_best_plan(source) == before.link_best_plan(source)
  claim if attempt.origin is :link {
    every other: Corridor { after.best_plan(other) == before.best_plan(other) }
  }
}
