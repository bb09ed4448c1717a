// A chart of the foam that each moment costs, which is also the way to move through the trip.
import browser
import icons { Icon }
import ../rules/trip { nearest }
import ../state/playhead
import ../state/workshop
import ./words

// A slider moves before it takes the focus. By then another pose's fields may be on show, and a
// number that was half typed would be lost.
fn leave_field() {
  if document.active_element is some(focused) { focused.blur() }
}

pub view Timeline() {
  live moment = nearest(playhead.time.floor())

  <section class="panel timeline" aria-label="The trip">
    <button class="play" on.click={playhead.play_or_pause()}>
      if playhead.is_playing {
        <Icon name={icons.pause}/> "Pause"
      } else {
        <Icon name={icons.play}/> "Play"
      }
    </button>
    <div class="track">
      <small class="muted">"Foam lost at each moment"</small>
      <LossChart/>
      <div class="needle" style.left="{playhead.time * 100.0 / F64(workshop.losses.size)}%"></div>
      <input
        type="range"
        aria-label="Moment of the trip"
        aria-valuetext={words.whereabouts(workshop.trip, @moment)}
        min="0"
        max={workshop.losses.size}
        value={@moment}
        on.pointerdown={leave_field()}
        on.input={playhead.seek(F64(value))}
        on.keydown={if event.key.starts_with("Arrow") { event.stop_propagation() }}
      />
    </div>
    <Stops/>
  </section>
}

view LossChart() {
  live tallest = max(1, workshop.losses[workshop.costliest])

  <svg
    viewBox="0 0 {workshop.losses.size} {@tallest}"
    preserveAspectRatio="none"
    aria-hidden="true"
  >
    for moment, loss in workshop.losses key moment {
      <rect
        class.costliest={moment == workshop.costliest}
        x={moment}
        y={@tallest - loss}
        width="0.82"
        height={loss}
      />
    }
  </svg>
}

view Stops() {
  <div class="stops">
    <div><small class="muted">"Start"</small></div>
    for index in 0..workshop.plan.route.poses.size {
      <div>
        <button
          class="plain"
          aria-label="Pose {index + 1}"
          aria-pressed={index == playhead.pose_index}
          on.click={playhead.go_to_pose(index)}
        >
          {index + 1}
        </button>
      </div>
    }
    if workshop.trip.has_lineup { <div><small class="muted lineup">"Lineup"</small></div> }
    <div><small class="muted">"Finish"</small></div>
  </div>
}
