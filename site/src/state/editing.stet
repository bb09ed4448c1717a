// The player's edits. Each one takes a step, and moves the playhead to where it can be seen.
import ../rules/corridor { Level, Plan }
import ../rules/level_state { Attempt }
import ../rules/route { Pose }
import ../rules/trip { moments_per_leg }
import ./playhead
import ./steps
import ./workshop

pub live pose = workshop.plan.route.poses[playhead.pose_index]

pub fn enter(level: Level) {
  workshop.enter(level)
  playhead.go_to_pose(workshop.plan.route.poses.size / 2)
}

pub fn try_in(level: Level) {
  steps.carry_to(level)
  playhead.go_to_pose(workshop.plan.route.poses.size / 2)
}

pub fn open(shared: Plan) {
  workshop.enter(shared.corridor.level())
  steps.open_link(shared)
  playhead.go_to_pose(shared.route.poses.size / 2)
}

pub fn set_pose(changed: Pose) {
  playhead.go_to_pose(playhead.pose_index)
  steps.change_poses(workshop.plan.route.replacing(playhead.pose_index, changed))
}

// The new pose goes where the block is, or halfway to the next stop if it's at one already.
// Past the route's last leg, it goes halfway along that leg.
pub fn add_pose() {
  route = workshop.plan.route
  if not route.can_add() { return }
  leg_time = F64(moments_per_leg)
  leg = (playhead.time / leg_time).floor().to_int_clamped(0, route.poses.size)
  is_within_leg = F64(leg) < playhead.time / leg_time < F64(leg + 1)
  time = if is_within_leg { playhead.time } else { (F64(leg) + 0.5) * leg_time }
  steps.change_poses(route.adding(leg, workshop.trip.placement_at(time).nearest_pose()))
  playhead.go_to_pose(leg)
}

pub fn remove_pose() {
  if not workshop.plan.route.can_remove() { return }
  steps.change_poses(workshop.plan.route.removing(playhead.pose_index))
  playhead.go_to_pose(playhead.pose_index)
}

pub fn return_to(earlier: Attempt) {
  steps.return_to(earlier)
  playhead.go_to_pose(playhead.pose_index)
}
