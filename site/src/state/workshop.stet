// The plan that's being worked on, and the sofa that it makes.
import storage
import ../rules/bill { bill_for, costliest_moment }
import ../rules/carrying { carry }
import ../rules/corridor { Corridor, Level, Plan, fixed_corridors }
import ../rules/level_state { Attempt, LevelState }
import ../rules/progress { Progress }
import ../rules/route { Route }
import ../rules/sofa { score }
import ../rules/trip { Trip }
import ../rules/widths { Widths }
import ../upholstery/fabric { Fabric }
import ./dragging
import ./history
import ./opened_links
import ./saves

// Each tab stays in its own level, but they all share the fabric.
live saved_level = storage.slot("corridor", Level.corner, area: :session)
live saved_fabric = storage.slot("fabric", Fabric.teal)

pub live level = @saved_level.value
pub live fabric = @saved_fabric.value

pub live state = LevelState { saved: saves.saved_in(@level), opened_link: opened_links.get(@level) }
live attempt = @state.shown()

pub live plan = dragging.held?.plan else @attempt.plan
pub live corridor = @plan.corridor
pub live is_from_link = @attempt.origin is :link
pub live trip = Trip(@plan)

// No foam is ever stored. All that the page shows of it follows from the plan.
pub live bill = bill_for(@plan)
pub live sofa = @bill.sofa
pub live losses = @bill.losses
pub live costliest = costliest_moment(@losses)

pub live fresh_start = Attempt { plan: @corridor.first_plan(), origin: :own }
pub live best = best_in(@corridor)
pub live best_scores = fixed_corridors.map(it => score(saves.progress_of(it.level()).best_plan(it)))
pub live best_score = if @level is :hallway { score(@best.plan) } else { @best_scores[Int(@level)] }

pub live link_best =
  saves.progress_of(@level).link_best_plan(@corridor).map(it => Attempt { plan: it, origin: :link })

pub fn best_in(of: Corridor) -> Attempt {
  Attempt { plan: saves.progress_of(of.level()).best_plan(of), origin: :own }
}

pub fn is_on_show(it: Attempt) -> Bool { it.plan == @plan and it.origin == @attempt.origin }

pub fn enter(chosen: Level) {
  dragging.cancel()
  @saved_level.set(chosen)
}

pub fn upholster(chosen: Fabric) { @saved_fabric.set(chosen) }

pub fn finish_drag() {
  if dragging.held?.hold is some(:wall(_)) and @corridor is :hallway(widths) {
    resize(widths)
  } else {
    change(@plan.route)
  }
}

// Edits the route on show, which keeps its origin.
pub fn change(changed: Route) {
  set_poses(Attempt { plan: Plan { corridor: @corridor, route: changed }, origin: @attempt.origin })
}

// Opens another level, and puts the route on show in place of that level's.
pub fn carry_to(destination: Level) {
  brought = Attempt { plan: @plan, origin: @attempt.origin }
  enter(destination)
  if carry(brought, @plan) is some(next) { set_poses(next) }
}

// This counts toward the record for the new poses' origin, whatever route they replace. Nothing
// else puts a hallway on the recent list.
fn set_poses(next: Attempt) {
  if next.plan.route != @attempt.plan.route and @corridor is :hallway(widths) {
    saves.list_hallway(widths)
  }

  step(next, it => it.save_change(next))
}

// Moves Your Hallway's walls around the route on show, which keeps its origin too.
pub fn resize(widths: Widths) {
  next = Attempt { ..@attempt, plan: Plan { ..@plan, corridor: :hallway(widths) } }
  step(next, it => it.save_change(next))
}

pub fn step_to(next: Attempt) {
  leaving = @attempt.origin
  step(next, it => it.save_return(leaving, next))
}

// Makes one step that can be undone.
fn step(next: Attempt, save_next: pure fn(edit Progress)) {
  dragging.cancel()
  if next == @attempt { return }
  history.remember()
  saves.save(@level, save_next)
  opened_links.set(@level, none)
}

// Opening a link can be undone too, but its route isn't saved until it's changed.
pub fn open_link(opened_link: Plan) {
  if opened_link == @attempt.plan { return }
  history.remember()
  opened_links.set(@level, copy opened_link)
}
