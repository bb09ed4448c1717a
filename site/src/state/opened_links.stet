// The links that this tab has opened and not yet changed, one to a level. No other tab sees them.
import storage
import ../rules/corridor { Corridor, Level, Plan }
import ../rules/route { Route }

// The slot keeps the name that it has in players' browsers.
live routes = storage.slot("borrowed", Map<Corridor, Route>(), area: :session)

pub fn get(level: Level) -> Plan? {
  for corridor, route in @routes.value {
    if corridor.level() == level { return Plan { corridor, route } }
  }

  none
}

pub fn set(level: Level, opened: Plan?) {
  if opened == get(level) { return }
  var kept = copy @routes.value
  kept.retain((corridor, _) => corridor.level() != level)
  if opened is some(plan) { kept[plan.corridor] = plan.route }
  @routes.set(kept)
}
