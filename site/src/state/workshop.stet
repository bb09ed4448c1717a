// The plan that's being worked on, and the sofa that it makes.
import extra/undo { History }
import ../rules/corridor { Corridor, Plan }
import ../rules/grip { Grip, Point }
import ../rules/route { Route }
import ../rules/sofa { carve_sofa, costliest_moment }
import ../rules/trip { Trip }
import ../upholstery/fabric { Fabric }

pub var corridor = Corridor.corner
pub var fabric = Fabric.teal
var routes = Corridor.all.map(it => it.first_route())
var histories = Corridor.all.map(_ => History<Route>.new())

// A drag is shown as it goes, but doesn't change the route until it's let go.
pub var held: Grip? = none

live route = @routes[Int(@corridor)]
pub live plan = @held?.plan else Plan { corridor: @corridor, route: @route }
pub live trip = Trip(@plan)

// No foam is ever stored. All that the page shows of it follows from the plan.
pub live sofa = carve_sofa(@plan)
pub live losses = @sofa.losses()
pub live costliest = costliest_moment(@losses)

pub live can_undo = @histories[Int(@corridor)].can_undo()
pub live can_redo = @histories[Int(@corridor)].can_redo()

pub fn enter(chosen: Corridor) {
  cancel_drag()
  @corridor = chosen
}

pub fn upholster(chosen: Fabric) { @fabric = chosen }

pub fn start_drag(taken: Grip) { @held = taken }
pub fn cancel_drag() { @held = none }

pub fn drag_to(point: Point) {
  if edit @held is some(held) { held.drag_to(point) }
}

pub fn finish_drag() { change(@plan.route) }

// Makes one step that can be undone.
pub fn change(changed: Route) {
  cancel_drag()
  if changed == @route { return }
  @histories[Int(@corridor)].record(@route)
  keep(changed)
}

pub fn step_back() {
  cancel_drag()
  var restored = copy @route
  if @histories[Int(@corridor)].undo(edit restored) { keep(restored) }
}

pub fn step_forward() {
  cancel_drag()
  var restored = copy @route
  if @histories[Int(@corridor)].redo(edit restored) { keep(restored) }
}

fn keep(kept: Route) { @routes[Int(@corridor)] = kept }
