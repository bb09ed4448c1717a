// What a level holds. Each of these types adds one thing to the one before:
//
//     Plan         a route in a corridor, which is all that decides the sofa (corridor.stet)
//     Attempt      a plan, and whose it is
//     SavedLevel   the latest attempt, and any plan that it replaced, which all tabs share
//     LevelState   what's saved, and any link that's open in this tab alone
import ./corridor { Plan }

// A route that was opened from a link stays from a link, however it's changed.
pub type Origin = own | link

pub data Attempt { plan: Plan, origin: Origin }

// If the latest is from a link, `replaced` is the player's own plan that it last replaced, which an
// older save may not have.
pub data SavedLevel { latest: Attempt, replaced: Plan? = none }
  where replaced is not some(it)
    or (latest.origin is :link and it.corridor.level() == latest.plan.corridor.level())

pub fn SavedLevel.own_plan(self) -> Plan? {
  if @latest.origin is :own { @latest.plan } else { @replaced }
}

// A link that has only been opened lies on top of what's saved. Its first change saves it as the
// latest attempt, and it's then no longer `opened_link`. It's "from a link" in both places.
pub data LevelState { saved: SavedLevel, opened_link: Plan? = none }

pub fn LevelState.shown(self) -> Attempt {
  match @opened_link {
    some(plan) => Attempt { plan, origin: :link }
    none => @saved.latest
  }
}

// Beneath an opened link is the saved route, and beneath that is any route that it replaced.
pub fn LevelState.beneath(self) -> LevelState? {
  if @opened_link is not none { return LevelState { saved: @saved } }
  LevelState { saved: SavedLevel { latest: Attempt { plan: try @saved.replaced, origin: :own } } }
}
