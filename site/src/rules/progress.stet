// What's saved between visits. It holds routes and never scores, which are carved afresh.
import json { Json }
import ./corridor { Corridor, Level, Plan }
import ./level_state { Attempt, Origin, SavedLevel }
import ./route { Route }
import ./sofa { score }
import ./widths { Widths, first_widths }

// Each level's `SavedLevel`, and each corridor's two records, which are in `best` and `link_best`.
//
// These fields, by these names and in this order, are the JSON that's in players' browsers. They
// were added one at a time, so a `SavedLevel` is spread over the other five. Only `saved` reads
// those, and only `set_saved` writes them. The two sets of widths are Your Hallway's.
pub type Progress {
  latest: Map<Level, Route> = Map(),
  best: Map<Corridor, Route> = Map(),
  latest_from_link: Set<Level> = Set(),
  link_best: Map<Corridor, Route> = Map(),
  widths: Widths = first_widths,
  replaced: Map<Level, Route> = Map(),
  replaced_widths: Widths = first_widths,
}
  // No route from a link can cost a player their own. Undo and Redo put back the two together.
  claim every method except [set_saved] {
    every level: Level {
      (before, after) = ((old self).saved(level), @saved(level))
      if after.latest.origin is :link {
        after.replaced
          == if before.latest.origin is :own { some(before.latest.plan) } else { before.replaced }
      }
    }
  }
  // No experiment can cost a player their best sofa.
  claim every method {
    every corridor: Corridor {
      score(@best_plan(corridor)) >= score((old self).best_plan(corridor))
    }
  }
  // Nor their best from a link.
  claim every method {
    every corridor: Corridor {
      if (old self).link_best_plan(corridor) is some(before) {
        @link_best_plan(corridor) is some(after) and score(after) >= score(before)
      }
    }
  }

pub Progress is Json

pub fn Progress.new() -> Progress {
  claim every level: Level {
    result.saved(level).latest
      == Attempt { plan: level.corridor(first_widths).first_plan(), origin: :own }
  }

  claim every corridor: Corridor {
    result.best_plan(corridor) == corridor.first_plan() and result.link_best_plan(corridor) is none
  }

  Progress {}
}

pub fn Progress.saved(self, level: Level) -> SavedLevel {
  claim result.latest.plan.corridor.level() == level

  corridor = level.corridor(@widths)
  latest = Attempt {
    plan: Plan { corridor, route: @latest.get(level) else corridor.first_route() },
    origin: if @latest_from_link.has(level) { :link } else { :own },
  }

  if latest.origin is :link and @replaced.get(level) is some(route) {
    return SavedLevel {
      latest,
      replaced: Plan { corridor: level.corridor(@replaced_widths), route },
    }
  }

  SavedLevel { latest }
}

// Every save ends here. By itself it sets no record, so Undo and Redo call it directly.
pub fn Progress.set_saved(edit self, saved: SavedLevel) {
  spec corridor = saved.latest.plan.corridor
  claim @saved(corridor.level()) == saved
  claim @best_plan(corridor) == (old self).best_plan(corridor)
  claim @link_best_plan(corridor) == (old self).link_best_plan(corridor)
  claim are_alike_elsewhere(self, old self, corridor)

  plan = saved.latest.plan
  level = plan.corridor.level()
  @latest[level] = plan.route
  if plan.corridor is :hallway(widths) { @widths = widths }
  match saved.latest.origin {
    :own => _ = @latest_from_link.swap_remove(level)
    :link => @latest_from_link.add(level)
  }

  if saved.replaced is some(own) {
    @replaced[level] = own.route
    if own.corridor is :hallway(widths) { @replaced_widths = widths }
  } else {
    _ = @replaced.swap_remove(level)
  }
}

pub fn Progress.best_plan(self, corridor: Corridor) -> Plan {
  Plan { corridor, route: @best.get(corridor) else corridor.first_route() }
}

pub fn Progress.link_best_plan(self, corridor: Corridor) -> Plan? {
  Plan { corridor, route: try @link_best.get(corridor) }
}

// Saves a route that has been changed, or carried from another corridor. It can set the record for
// its own origin, whatever route it takes the place of.
pub fn Progress.save_change(edit self, to: Attempt) {
  spec corridor = to.plan.corridor
  spec best_before = (old self).best_plan(corridor)
  spec link_best_before = (old self).link_best_plan(corridor)
  spec beats_link_best = if link_best_before is some(best) { score(to.plan) > score(best) }
  claim @saved(corridor.level()).latest == to
  claim if to.origin is :own { score(@best_plan(corridor)) >= score(to.plan) }
  claim @best_plan(corridor)
    == if to.origin is :own and score(to.plan) > score(best_before) { to.plan } else { best_before }
  claim @link_best_plan(corridor)
    == if to.origin is :link and beats_link_best { some(to.plan) } else { link_best_before }
  claim are_alike_elsewhere(self, old self, corridor)

  // Nothing that's done to a route from a link changes a best of the player's own, or its stars.
  claim if to.origin is :link {
    every it: Corridor { @best_plan(it) == (old self).best_plan(it) }
  }

  // A record is only ever set by the plan that was carved, so never by a route in other widths.
  claim every it: Corridor {
    (@best_plan(it) == (old self).best_plan(it) or @best_plan(it) == to.plan)
      and (@link_best_plan(it) == (old self).link_best_plan(it) or @link_best_plan(it) == to.plan)
  }

  plan = to.plan
  match to.origin {
    :own => if score(plan) > score(@best_plan(plan.corridor)) { @best[plan.corridor] = plan.route }
    :link => if @link_best_plan(plan.corridor) is not some(best) or score(plan) > score(best) {
      @link_best[plan.corridor] = plan.route
    }
  }

  @set_latest(to)
}

// Saves a return to the first route or to a record's, from a route whose origin is `leaving`.
// Within one origin that's a change like any other. From one origin to the other it sets neither
// record.
pub fn Progress.save_return(edit self, leaving: Origin, to: Attempt) {
  claim @saved(to.plan.corridor.level()).latest == to
  claim are_alike_elsewhere(self, old self, to.plan.corridor)
  claim if leaving == to.origin { identical(self, after_change(old self, to)) }
  claim if leaving != to.origin {
    every it: Corridor {
      @best_plan(it) == (old self).best_plan(it)
        and @link_best_plan(it) == (old self).link_best_plan(it)
    }
  }

  // Nor can leaving a route from a link change a best of the player's own.
  claim if leaving is :link {
    every it: Corridor { @best_plan(it) == (old self).best_plan(it) }
  }

  if leaving == to.origin { @save_change(to) } else { @set_latest(to) }
}

// A route from a link keeps the player's own beneath it.
fn Progress.set_latest(edit self, to: Attempt) {
  replaced = if to.origin is :link { @saved(to.plan.corridor.level()).own_plan() } else { none }
  @set_saved(SavedLevel { latest: to, replaced })
}

// This lets a claim speak of all that `save_change` would do.
pub fn after_change(before: Progress, to: Attempt) -> Progress {
  var after = before
  after.save_change(to)
  after
}

// Whether they have the same routes in every other level, and the same records in every other
// corridor, which includes Your Hallway at any other widths.
spec fn are_alike_elsewhere(a: Progress, b: Progress, corridor: Corridor) -> Bool {
  every level: Level {
    if level != corridor.level() { a.saved(level) == b.saved(level) }
  }
    and every other: Corridor {
      if other != corridor {
        a.best_plan(other) == b.best_plan(other)
          and a.link_best_plan(other) == b.link_best_plan(other)
      }
    }
}
