// The plan that's being worked on, and the sofa that it makes.
import storage
import extra/undo { History }
import ../rules/bill { bill_for, costliest_moment }
import ../rules/corridor { Corridor, Plan }
import ../rules/grip { Grip, Point }
import ../rules/progress { Attempt, Progress }
import ../rules/route { Route }
import ../rules/sofa { score }
import ../rules/trip { Trip }
import ../upholstery/fabric { Fabric }

live progress = storage.slot("progress", Progress(), on.outside_change: catch_up())
live saved_fabric = storage.slot("fabric", Fabric.teal)

// Each tab stays in its own corridor, and keeps the links that it has opened to itself.
live saved_corridor = storage.slot("corridor", Corridor.corner, area: :session)
live borrowed_routes = storage.slot("borrowed", Map<Corridor, Route>(), area: :session)

pub live corridor = @saved_corridor.value
pub live fabric = @saved_fabric.value

// The route that's saved, and any link's that lies on top of it, unchanged.
data Draft { saved: Attempt, borrowed: Route? = none }

// A corridor's steps to undo and redo, and the saved route that they lead to.
data Trail { history: History<Draft>, saved: Attempt }

var trails = Corridor.all.map(it => new_trail(it))

fn saved_attempt(of: Corridor) -> Attempt { @progress.value.latest_attempt(of) }

// Even after a reload, there's a step back from a link's route to the saved one.
fn new_trail(of: Corridor) -> Trail {
  var history = History<Draft>.new()
  if @borrowed_routes.value.has(of) { history.record(Draft { saved: saved_attempt(of) }) }
  Trail { history, saved: saved_attempt(of) }
}

// Where another tab has changed a route, an undo or a drag from before would erase its work.
fn catch_up() {
  for it in Corridor.all {
    if @trails[Int(it)].saved == saved_attempt(it) { continue }
    @trails[Int(it)] = new_trail(it)
    if it == @corridor { cancel_drag() }
  }
}

// A drag is shown as it goes, but doesn't change the route until it's let go.
pub var held: Grip? = none

live draft = Draft {
  saved: saved_attempt(@corridor),
  borrowed: @borrowed_routes.value.get(@corridor),
}

live attempt = match @draft.borrowed {
  some(route) => Attempt { plan: Plan { corridor: @corridor, route }, origin: :link }
  none => @draft.saved
}

pub live plan = @held?.plan else @attempt.plan
pub live is_from_link = @attempt.origin is :link
pub live trip = Trip(@plan)

// No foam is ever stored. All that the page shows of it follows from the plan.
pub live bill = bill_for(@plan)
pub live sofa = @bill.sofa
pub live losses = @bill.losses
pub live costliest = costliest_moment(@losses)

pub live fresh_start = Attempt { plan: @corridor.first_plan(), origin: :own }
pub live best = Attempt { plan: @progress.value.best_plan(@corridor), origin: :own }
pub live best_scores = Corridor.all.map(it => score(@progress.value.best_plan(it)))
pub live best_score = @best_scores[Int(@corridor)]

pub live link_best =
  @progress.value.link_best_plan(@corridor).map(it => Attempt { plan: it, origin: :link })

pub fn is_on_show(it: Attempt) -> Bool { it.plan == @plan and it.origin == @attempt.origin }

pub live can_undo = @trails[Int(@corridor)].history.can_undo()
pub live can_redo = @trails[Int(@corridor)].history.can_redo()

pub fn enter(chosen: Corridor) {
  cancel_drag()
  @saved_corridor.set(chosen)
}

pub fn upholster(chosen: Fabric) { @saved_fabric.set(chosen) }

pub fn start_drag(taken: Grip) { @held = taken }
pub fn cancel_drag() { @held = none }

pub fn drag_to(point: Point) {
  if edit @held is some(held) { held.drag_to(point) }
}

pub fn finish_drag() { change(@plan.route) }

// Edits the route on show, which keeps its origin.
pub fn change(changed: Route) {
  step_to(Attempt { plan: Plan { corridor: @corridor, route: changed }, origin: @attempt.origin })
}

// Makes one step that can be undone.
pub fn step_to(next: Attempt) {
  cancel_drag()
  if next == @attempt { return }
  @trails[Int(@corridor)].history.record(@draft)
  from = @attempt.origin
  @progress.change(it => it.record(from, next))
  @trails[Int(@corridor)].saved = next
  lay_on_top(none)
}

// Opening a link can be undone too, but its route isn't saved until it's changed.
pub fn borrow(borrowed: Route) {
  if borrowed == @attempt.plan.route { return }
  @trails[Int(@corridor)].history.record(@draft)
  lay_on_top(copy borrowed)
}

pub fn step_back() {
  cancel_drag()
  var restored = copy @draft
  if @trails[Int(@corridor)].history.undo(edit restored) { restore(restored) }
}

pub fn step_forward() {
  cancel_drag()
  var restored = copy @draft
  if @trails[Int(@corridor)].history.redo(edit restored) { restore(restored) }
}

fn restore(restored: Draft) {
  if restored.saved != @draft.saved {
    @progress.change(it => it.switch_to(restored.saved))
    @trails[Int(@corridor)].saved = restored.saved
  }

  lay_on_top(restored.borrowed)
}

fn lay_on_top(borrowed: Route?) {
  if borrowed == @draft.borrowed { return }
  var routes = copy @borrowed_routes.value
  if borrowed is some(route) {
    routes[@corridor] = route
  } else {
    _ = routes.swap_remove(@corridor)
  }

  @borrowed_routes.set(routes)
}
