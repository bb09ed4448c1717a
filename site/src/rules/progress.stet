// What's saved between visits. It holds routes and never scores, which are carved afresh.
import json { Json }
import ./corridor { Corridor, Level, Plan }
import ./route { Route }
import ./sofa { score }
import ./widths { Widths, first_widths }

// A route that was opened from a link stays from a link, however it's changed.
pub type Origin = own | link

pub data Attempt { plan: Plan, origin: Origin }

// A level has one latest route, which in Your Hallway goes with `widths`. A corridor has two
// records.
pub type Progress {
  latest: Map<Level, Route> = Map(),
  best: Map<Corridor, Route> = Map(),
  latest_from_link: Set<Level> = Set(),
  link_best: Map<Corridor, Route> = Map(),
  widths: Widths = first_widths,
}
  // No experiment can cost a player their best sofa.
  claim every method {
    every corridor: Corridor {
      score(@best_plan(corridor)) >= score((old self).best_plan(corridor))
    }
  }
  // Nor their best from a link.
  claim every method {
    every corridor: Corridor {
      if (old self).link_best_plan(corridor) is some(before) {
        @link_best_plan(corridor) is some(after) and score(after) >= score(before)
      }
    }
  }

pub Progress is Json

pub fn Progress.new() -> Progress {
  claim every level: Level {
    result.latest_attempt(level)
      == Attempt { plan: level.corridor(first_widths).first_plan(), origin: :own }
  }

  claim every corridor: Corridor {
    result.best_plan(corridor) == corridor.first_plan() and result.link_best_plan(corridor) is none
  }

  Progress {}
}

pub fn Progress.latest_attempt(self, level: Level) -> Attempt {
  claim result.plan.corridor.level() == level

  corridor = level.corridor(@widths)
  Attempt {
    plan: Plan { corridor, route: @latest.get(level) else corridor.first_route() },
    origin: if @latest_from_link.has(level) { :link } else { :own },
  }
}

// The player's own route in a level, if it's still saved.
pub fn Progress.own_plan(self, level: Level) -> Plan? {
  latest = @latest_attempt(level)
  if latest.origin is :own { latest.plan } else { none }
}

pub fn Progress.best_plan(self, corridor: Corridor) -> Plan {
  Plan { corridor, route: @best.get(corridor) else corridor.first_route() }
}

pub fn Progress.link_best_plan(self, corridor: Corridor) -> Plan? {
  Plan { corridor, route: try @link_best.get(corridor) }
}

// For a step from a route whose origin is `from`, which may have been carried from another
// corridor. It can set that origin's record. A step to the other origin only goes back to an
// earlier route, and sets neither.
pub fn Progress.record(edit self, from: Origin, to: Attempt) {
  spec corridor = to.plan.corridor
  spec best_before = (old self).best_plan(corridor)
  spec link_best_before = (old self).link_best_plan(corridor)
  spec is_own_change = from is :own and to.origin is :own
  spec is_link_change = from is :link and to.origin is :link
  spec beats_link_best = if link_best_before is some(best) { score(to.plan) > score(best) }
  claim @latest_attempt(corridor.level()) == to
  claim if is_own_change { score(@best_plan(corridor)) >= score(to.plan) }
  claim @best_plan(corridor)
    == if is_own_change and score(to.plan) > score(best_before) { to.plan } else { best_before }
  claim @link_best_plan(corridor)
    == if is_link_change and beats_link_best { some(to.plan) } else { link_best_before }
  claim are_alike_elsewhere(self, old self, corridor)

  // Nothing that's done to a route from a link changes a best of the player's own, or its stars.
  claim if from is :link {
    every it: Corridor { @best_plan(it) == (old self).best_plan(it) }
  }

  // Nor does saving a route from a link cost them their own route, in any level.
  claim if to.origin is :link {
    every level: Level { @own_plan(level) == (old self).own_plan(level) }
  }

  // A record is only ever set by the plan that was carved, so never by a route in other widths.
  claim every it: Corridor {
    (@best_plan(it) == (old self).best_plan(it) or @best_plan(it) == to.plan)
      and (@link_best_plan(it) == (old self).link_best_plan(it) or @link_best_plan(it) == to.plan)
  }

  plan = to.plan
  match (from, to.origin) {
    (:own, :own) => if score(plan) > score(@best_plan(plan.corridor)) {
      @best[plan.corridor] = plan.route
    }
    (:link, :link) => if @link_best_plan(plan.corridor) is not some(best)
        or score(plan) > score(best) {
      @link_best[plan.corridor] = plan.route
    }
    else => {}
  }

  @switch_to(to)
}

// For an undo or a redo, which sets no record.
pub fn Progress.switch_to(edit self, attempt: Attempt) {
  spec corridor = attempt.plan.corridor
  claim @latest_attempt(corridor.level()) == attempt
  claim @best_plan(corridor) == (old self).best_plan(corridor)
  claim @link_best_plan(corridor) == (old self).link_best_plan(corridor)
  claim are_alike_elsewhere(self, old self, corridor)

  plan = attempt.plan
  level = plan.corridor.level()
  @latest[level] = plan.route
  if plan.corridor is :hallway(widths) { @widths = widths }
  match attempt.origin {
    :own => _ = @latest_from_link.swap_remove(level)
    :link => @latest_from_link.add(level)
  }
}

// Whether they have the same route in every other level, and the same records in every other
// corridor, which includes Your Hallway at any other widths.
spec fn are_alike_elsewhere(a: Progress, b: Progress, corridor: Corridor) -> Bool {
  every level: Level {
    if level != corridor.level() { a.latest_attempt(level) == b.latest_attempt(level) }
  }
    and every other: Corridor {
      if other != corridor {
        a.best_plan(other) == b.best_plan(other)
          and a.link_best_plan(other) == b.link_best_plan(other)
      }
    }
}
