// What's on show: the level, its plan, and the sofa that it makes. steps.stet changes the plan.
import storage
import ../rules/bill { bill_for, costliest_moment }
import ../rules/corridor { Level }
import ../rules/level_state { Attempt, LevelState }
import ../rules/trip { Trip }
import ../upholstery/fabric { Fabric }
import ./dragging
import ./opened_links
import ./saves

// Each tab stays in its own level, but they all share the fabric.
live saved_level = storage.slot("corridor", Level.corner, area: :session)
live saved_fabric = storage.slot("fabric", Fabric.teal)

pub live level = @saved_level.value
pub live fabric = @saved_fabric.value

pub live state = LevelState { saved: saves.saved_in(@level), opened_link: opened_links.get(@level) }
pub live attempt = @state.shown()

// During a drag, the plan on show runs ahead of the attempt.
pub live plan = dragging.held?.plan else @attempt.plan
pub live corridor = @plan.corridor
pub live is_from_link = @attempt.origin is :link
pub live trip = Trip(@plan)

// No foam is ever stored. All that the page shows of it follows from the plan.
pub live bill = bill_for(@plan)
pub live sofa = @bill.sofa
pub live losses = @bill.losses
pub live costliest = costliest_moment(@losses)

pub live fresh_start = Attempt { plan: @corridor.first_plan(), origin: :own }

pub fn is_on_show(it: Attempt) -> Bool { it.plan == @plan and it.origin == @attempt.origin }

pub fn enter(chosen: Level) {
  dragging.cancel()
  @saved_level.set(chosen)
}

pub fn upholster(chosen: Fabric) { @saved_fabric.set(chosen) }
