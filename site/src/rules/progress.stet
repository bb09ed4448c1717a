// What's saved between visits. It holds routes and never scores, which are carved afresh.
import json { Json }
import ./corridor { Corridor, Plan }
import ./route { Route }
import ./sofa { score }

pub type Progress { latest: Map<Corridor, Route> = Map(), best: Map<Corridor, Route> = Map() }
  // No experiment can cost a player their best sofa.
  claim every method {
    every corridor: Corridor {
      score(@best_plan(corridor)) >= score((old self).best_plan(corridor))
    }
  }

pub Progress is Json

pub fn Progress.new() -> Progress {
  claim every corridor: Corridor {
    result.latest_plan(corridor) == corridor.first_plan()
      and result.best_plan(corridor) == corridor.first_plan()
  }

  Progress {}
}

pub fn Progress.latest_plan(self, corridor: Corridor) -> Plan {
  Plan { corridor, route: @latest.get(corridor) else corridor.first_route() }
}

pub fn Progress.best_plan(self, corridor: Corridor) -> Plan {
  Plan { corridor, route: @best.get(corridor) else corridor.first_route() }
}

// For a change of the player's own, which becomes their best if it beats it.
pub fn Progress.record(edit self, plan: Plan) {
  spec best_before = (old self).best_plan(plan.corridor)
  claim @latest_plan(plan.corridor) == plan
  claim score(@best_plan(plan.corridor)) >= score(plan)
  claim @best_plan(plan.corridor)
    == if score(plan) > score(best_before) { plan } else { best_before }
  claim are_alike_elsewhere(self, old self, plan.corridor)

  if score(plan) > score(@best_plan(plan.corridor)) { @best[plan.corridor] = plan.route }
  @latest[plan.corridor] = plan.route
}

// For an undo or a redo. An older save may hold a friend's route, which mustn't become a best.
pub fn Progress.switch_to(edit self, plan: Plan) {
  claim @latest_plan(plan.corridor) == plan
  claim @best_plan(plan.corridor) == (old self).best_plan(plan.corridor)
  claim are_alike_elsewhere(self, old self, plan.corridor)

  @latest[plan.corridor] = plan.route
}

spec fn are_alike_elsewhere(a: Progress, b: Progress, corridor: Corridor) -> Bool {
  every other: Corridor {
    if other != corridor {
      a.latest_plan(other) == b.latest_plan(other) and a.best_plan(other) == b.best_plan(other)
    }
  }
}
