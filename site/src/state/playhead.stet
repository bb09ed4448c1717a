// Which time in the trip is on show.
import ../rules/trip { moments_per_leg, nearest, time_of_pose }
import ./workshop

const moments_a_second = 14.0

var position = time_of_pose(1)
pub var is_playing = false

live end = F64(workshop.trip.moment_count())

// The trip may have become shorter since the position was set.
pub live time = min(@position, @end)

// The pose that's nearest in time is the one that gets edited.
pub live pose_index =
  (nearest(@time / F64(moments_per_leg)) - 1).clamp(0, workshop.plan.route.poses.size - 1)

pub live is_at_pose = @time == time_of_pose(@pose_index)

pub fn seek(to: F64) {
  @is_playing = false
  @position = to
}

pub fn go_to_pose(index: Int) { seek(time_of_pose(index)) }

// The trip plays from its start, unless it was stopped between two poses.
pub fn play_or_pause() {
  if not @is_playing and (@is_at_pose or @time == @end) { @position = 0.0 }
  @is_playing = not @is_playing
}

task play {
  run while @is_playing

  var last_frame = await Window.next_frame()
  while @position < @end {
    now = await Window.next_frame()

    // A hidden tab gets no frames, so a long gap counts as a short one.
    seconds = min(now - last_frame, 250.0) / 1000.0
    @position = min(@position + seconds * moments_a_second, @end)
    last_frame = now
  }

  @is_playing = false
}
