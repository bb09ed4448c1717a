// Looks for a nudge, in the background, whenever the plan comes to rest.
import worker
import ../rules/corridor { Plan }
import ../rules/nudge { Nudge, best_nudge }
import ./dragging
import ./playhead
import ./steps
import ./workshop

var searched: Plan? = none
var found: Nudge? = none

pub live is_searching = @searched != workshop.plan

// A nudge is only offered for the very plan that it was tried on.
pub live offer = if @found?.from == workshop.plan { @found } else { none }

task search {
  run while dragging.held is none and @is_searching
  restart on workshop.plan

  await sleep(150ms)
  plan = workshop.plan
  @found = await worker.run(() => best_nudge(plan)) else best_nudge(plan)
  @searched = plan
}

pub fn take_offer() {
  taken = @offer else return
  steps.change_poses(taken.to.route)
  playhead.go_to_pose(taken.index)
}

pub fn show_costliest() { playhead.seek(F64(workshop.costliest)) }
