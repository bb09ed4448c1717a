// The plan that's being worked on, and the sofa that it makes.
import storage
import ../rules/bill { bill_for, costliest_moment }
import ../rules/carrying { carry }
import ../rules/corridor { Corridor, Level, Plan, fixed_corridors }
import ../rules/grip { Grip, Point }
import ../rules/level_state { Attempt, LevelState, SavedLevel }
import ../rules/progress { Progress }
import ../rules/recent { Recent }
import ../rules/route { Route }
import ../rules/sofa { score }
import ../rules/trail { Trail }
import ../rules/trip { Trip }
import ../rules/widths { Widths }
import ../upholstery/fabric { Fabric }

// Your Hallway is saved apart. A tab that still runs a page from before it would take its records
// for damage, and save over everything that's with them.
live fixed_progress = storage.slot("progress", Progress(), on.outside_change: catch_up())
live hallway_progress = storage.slot("hallway", Progress(), on.outside_change: catch_up())
live saved_recent = storage.slot("recent", Recent())
live saved_fabric = storage.slot("fabric", Fabric.teal)

// Each tab stays in its own level, and keeps the links that it has opened to itself, one to a
// level.
live saved_level = storage.slot("corridor", Level.corner, area: :session)
live opened_links = storage.slot("borrowed", Map<Corridor, Route>(), area: :session)

pub live level = @saved_level.value
pub live recent = @saved_recent.value.newest_first
pub live fabric = @saved_fabric.value

// Each level's steps to undo and redo, and what's saved at the point that they've reached.
var trails = Level.all.map(_ => Trail())
var last_seen = Level.all.map(it => saved_in(it))

fn progress(of: Level) -> Progress {
  if of is :hallway { @hallway_progress.value } else { @fixed_progress.value }
}

fn save(make_change: pure fn(edit Progress)) {
  if @level is :hallway {
    @hallway_progress.change(make_change)
  } else {
    @fixed_progress.change(make_change)
  }

  @last_seen[Int(@level)] = saved_in(@level)
}

fn saved_in(of: Level) -> SavedLevel { progress(of).saved(of) }

fn opened_link_in(of: Level) -> Plan? {
  for corridor, route in @opened_links.value {
    if corridor.level() == of { return Plan { corridor, route } }
  }

  none
}

// Where another tab has changed a route, an undo or a drag from before would erase its work.
fn catch_up() {
  for it in Level.all {
    if @last_seen[Int(it)] == saved_in(it) { continue }
    @last_seen[Int(it)] = saved_in(it)
    @trails[Int(it)] = Trail()
    if it == @level { cancel_drag() }
  }
}

// A drag is shown as it goes, but doesn't change the plan until it's let go.
pub var held: Grip? = none

live state = LevelState { saved: saved_in(@level), opened_link: opened_link_in(@level) }
live attempt = @state.shown()

pub live plan = @held?.plan else @attempt.plan
pub live corridor = @plan.corridor
pub live is_from_link = @attempt.origin is :link
pub live trip = Trip(@plan)

// No foam is ever stored. All that the page shows of it follows from the plan.
pub live bill = bill_for(@plan)
pub live sofa = @bill.sofa
pub live losses = @bill.losses
pub live costliest = costliest_moment(@losses)

pub live fresh_start = Attempt { plan: @corridor.first_plan(), origin: :own }
pub live best = best_in(@corridor)
pub live best_scores = fixed_corridors.map(it => score(@fixed_progress.value.best_plan(it)))
pub live best_score = if @level is :hallway { score(@best.plan) } else { @best_scores[Int(@level)] }

pub live link_best =
  progress(@level).link_best_plan(@corridor).map(it => Attempt { plan: it, origin: :link })

pub fn best_in(of: Corridor) -> Attempt {
  Attempt { plan: progress(of.level()).best_plan(of), origin: :own }
}

pub fn is_on_show(it: Attempt) -> Bool { it.plan == @plan and it.origin == @attempt.origin }

pub live can_undo = @trails[Int(@level)].can_undo(@state)
pub live can_redo = @trails[Int(@level)].can_redo()

pub fn enter(chosen: Level) {
  cancel_drag()
  @saved_level.set(chosen)
}

pub fn upholster(chosen: Fabric) { @saved_fabric.set(chosen) }

pub fn start_drag(taken: Grip) { @held = taken }
pub fn cancel_drag() { @held = none }

pub fn drag_to(point: Point) {
  if edit @held is some(held) { held.drag_to(point) }
}

pub fn finish_drag() {
  if @held?.hold is some(:wall(_)) and @corridor is :hallway(widths) {
    resize(widths)
  } else {
    change(@plan.route)
  }
}

// Edits the route on show, which keeps its origin.
pub fn change(changed: Route) {
  set_poses(Attempt { plan: Plan { corridor: @corridor, route: changed }, origin: @attempt.origin })
}

// Opens another level, and puts the route on show in place of that level's.
pub fn carry_to(destination: Level) {
  brought = Attempt { plan: @plan, origin: @attempt.origin }
  enter(destination)
  if carry(brought, @plan) is some(next) { set_poses(next) }
}

// This counts toward the record for the new poses' origin, whatever route they replace. Nothing
// else puts a hallway on the recent list.
fn set_poses(next: Attempt) {
  if next.plan.route != @attempt.plan.route and @corridor is :hallway(widths) {
    @saved_recent.change(it => it.put_first(widths))
  }

  step(next, it => it.save_change(next))
}

// Moves Your Hallway's walls around the route on show, which keeps its origin too.
pub fn resize(widths: Widths) {
  next = Attempt { ..@attempt, plan: Plan { ..@plan, corridor: :hallway(widths) } }
  step(next, it => it.save_change(next))
}

pub fn step_to(next: Attempt) {
  leaving = @attempt.origin
  step(next, it => it.save_return(leaving, next))
}

// Makes one step that can be undone.
fn step(next: Attempt, save_next: pure fn(edit Progress)) {
  cancel_drag()
  if next == @attempt { return }
  @trails[Int(@level)].add_step(@state)
  save(save_next)
  lay_on_top(none)
}

// Opening a link can be undone too, but its route isn't saved until it's changed.
pub fn open_link(opened_link: Plan) {
  if opened_link == @attempt.plan { return }
  @trails[Int(@level)].add_step(@state)
  lay_on_top(copy opened_link)
}

pub fn step_back() {
  cancel_drag()
  if @trails[Int(@level)].undo(@state) is some(restored) { restore(restored) }
}

pub fn step_forward() {
  cancel_drag()
  if @trails[Int(@level)].redo(@state) is some(restored) { restore(restored) }
}

fn restore(restored: LevelState) {
  if restored.saved != @state.saved { save(it => it.set_saved(restored.saved)) }
  lay_on_top(restored.opened_link)
}

fn lay_on_top(opened_link: Plan?) {
  if opened_link == @state.opened_link { return }
  var routes = copy @opened_links.value
  routes.retain((it, _) => it.level() != @level)
  if opened_link is some(it) { routes[it.corridor] = it.route }
  @opened_links.set(routes)
}
