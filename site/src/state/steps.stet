// The steps that replace the plan on show. Each is one step to undo, unless it changes nothing.
import ../rules/carrying { carry }
import ../rules/corridor { Level, Plan }
import ../rules/level_state { Attempt }
import ../rules/progress { Progress }
import ../rules/route { Route }
import ../rules/widths { Widths }
import ./dragging
import ./history
import ./opened_links
import ./saves
import ./workshop

// The route keeps its origin, here and when the widths change.
pub fn change_poses(route: Route) {
  changed = Attempt { ..workshop.attempt, plan: Plan { ..workshop.plan, route } }
  list_hallway_for_new_poses(changed.plan)
  step_and_try_for_record(changed)
}

pub fn change_widths(widths: Widths) {
  plan = Plan { ..workshop.plan, corridor: :hallway(widths) }
  step_and_try_for_record(Attempt { ..workshop.attempt, plan })
}

pub fn finish_drag() {
  if dragging.held?.hold is some(:wall(_)) and workshop.corridor is :hallway(widths) {
    change_widths(widths)
  } else {
    change_poses(workshop.plan.route)
  }
}

// Opens another level, and puts the route on show in place of that level's.
pub fn carry_to(destination: Level) {
  brought = Attempt { ..workshop.attempt, plan: workshop.plan }
  workshop.enter(destination)
  carried = carry(brought, workshop.plan) else return
  list_hallway_for_new_poses(carried.plan)
  step_and_try_for_record(carried)
}

// This is for the first route or a record's. It can only set a record if the origin stays the same.
pub fn return_to(earlier: Attempt) {
  leaving = workshop.attempt.origin
  step(earlier, it => it.save_return(leaving, earlier))
}

// A link's route isn't saved until it's changed, so this sets no record.
pub fn open_link(plan: Plan) {
  if plan == workshop.attempt.plan { return }
  history.remember()
  opened_links.set(workshop.level, copy plan)
}

fn list_hallway_for_new_poses(next: Plan) {
  if next.route != workshop.attempt.plan.route and next.corridor is :hallway(widths) {
    saves.list_hallway(widths)
  }
}

fn step_and_try_for_record(next: Attempt) { step(next, it => it.save_change(next)) }

fn step(next: Attempt, save_next: pure fn(edit Progress)) {
  dragging.cancel()
  if next == workshop.attempt { return }
  history.remember()
  saves.save(workshop.level, save_next)
  opened_links.set(workshop.level, none)
}
