// What's saved between visits. It holds routes and never scores, which are carved afresh.
import json { Json }
import ./corridor { Corridor, Plan }
import ./route { Route }
import ./sofa { score }

pub data Progress { latest: Map<Corridor, Route> = Map(), best: Map<Corridor, Route> = Map() }
pub Progress is Json

pub fn Progress.latest_plan(self, corridor: Corridor) -> Plan {
  Plan { corridor, route: @latest.get(corridor) else corridor.first_route() }
}

pub fn Progress.best_plan(self, corridor: Corridor) -> Plan {
  Plan { corridor, route: @best.get(corridor) else corridor.first_route() }
}

pub fn Progress.record(edit self, plan: Plan) {
  claim @latest_plan(plan.corridor) == plan
  claim score(@best_plan(plan.corridor)) >= score(plan)

  // No experiment can cost a player their best sofa.
  claim every corridor: Corridor {
    score(@best_plan(corridor)) >= score((old self).best_plan(corridor))
  }

  if score(plan) > score(@best_plan(plan.corridor)) { @best[plan.corridor] = plan.route }
  @latest[plan.corridor] = plan.route
}
