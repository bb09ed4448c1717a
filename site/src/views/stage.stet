// The floor plan, with the block on it.
import browser
import ../drawing/floor_plan { drawn_width }
import ../drawing/foam
import ../drawing/handles
import ../rules/corridor { Corridor }
import ../rules/grip { Grip, Point, grip_at, handles_of, wall_handles }
import ../rules/trip { Placement }
import ../rules/widths { first_widths }
import ../state/advice
import ../state/dragging
import ../state/playhead
import ../state/steps
import ../state/workshop
import ./words

// The canvas has more pixels than it's shown with, so that it's sharp on a dense screen.
const canvas_width = 1600
live drawn_height = floor_plan.drawn_height(workshop.level)

// A window that's narrower or lower than this, in pixels, is a phone's. These go with the 34rem and
// 30rem at which stage.css shrinks the plan's words, but they don't grow with the browser's font.
const phone_width = 544
const phone_height = 480

// On a phone the plan is small, so the handles are drawn larger on it.
fn fitting_radius() -> F64 {
  (width, height) = Window.size()
  if width < phone_width or height < phone_height { 16.0 } else { 10.0 }
}

var handle_radius = fitting_radius()

task fit_handles {
  loop {
    await Window.wait_for(["resize"])
    @handle_radius = fitting_radius()
  }
}

live shown_handles = wall_handles(workshop.corridor, playhead.pose_index, @handle_radius)
  + handles_of(workshop.plan.route.poses, playhead.pose_index, playhead.is_at_pose, @handle_radius)

const nudge_color: Literal = "#4fe39a"

// Where the nudge would put the block, if it's for the pose that's on show.
live nudged_pose = match advice.offer {
  some(offer) if playhead.is_at_pose and offer.index == playhead.pose_index =>
    some(offer.to.route.poses[offer.index])
  else => none
}

fn paint(pen: CanvasRenderingContext2D) {
  scale = F64(canvas_width) / F64(drawn_width)
  pen.set_transform(scale, 0, 0, scale, 0, 0)
  time = playhead.time
  at = workshop.trip.placement_at(time)
  floor_plan.draw_floor(pen, @drawn_height)
  foam.draw_foam(pen, at, workshop.bill, time, workshop.costliest, workshop.fabric.color)
  floor_plan.draw_walls(pen, workshop.corridor.walls(), @drawn_height)
  foam.draw_crumbs(pen, workshop.trip, workshop.sofa.fates, time)
  foam.draw_outline(pen, at, "#c99a2e")
  if @nudged_pose is some(pose) { foam.draw_outline(pen, Placement(pose), nudge_color) }

  handles.draw_path(pen, workshop.trip.stops)
  handles.draw_handles(pen, @shown_handles, playhead.pose_index)
}

// The pointer that began the latest drag. Any other finger is ignored until that's over.
var dragging_pointer = 0
var can_grab = false

fn is_dragging(event: PointerEvent) -> Bool {
  dragging.held is not none and event.id == @dragging_pointer
}

fn point_of(event: PointerEvent) -> Point {
  scale = F64(drawn_width) / event.width
  Point { x: event.x * scale, y: event.y * scale }
}

fn grip_under(event: PointerEvent) -> Grip? {
  reach = @handle_radius * if event.touch { 2.2 } else { 1.3 }
  block = workshop.trip.placement_at(playhead.time)
  grip_at(point_of(event), reach, @shown_handles, workshop.plan, playhead.pose_index, block)
}

fn press(event: PointerEvent) {
  if event.button != 0 or dragging.held is not none { return }

  // This enters any number that's half typed, while it's still for the right pose.
  document.element("canvas#stage").focus(prevent_scroll: true)
  await next_draw()

  taken = grip_under(event) else return
  @dragging_pointer = event.id
  if taken.hold is not :wall(_) { playhead.go_to_pose(taken.index) }
  dragging.start(taken)
}

fn follow(event: PointerEvent) {
  if is_dragging(event) {
    dragging.move_to(point_of(event))
  } else {
    @can_grab = grip_under(event) is not none
  }
}

pub view Stage() {
  task repaint {
    restart on workshop.plan, workshop.fabric, playhead.time, @nudged_pose, @handle_radius

    await next_draw()
    paint(document.element("canvas#stage").get_context("2d") else return)
  }

  <div class="stage">
    <canvas
      id="stage"
      width={canvas_width}
      height={canvas_width * @drawn_height / drawn_width}
      role="img"
      aria-label="The corridor and the foam block, from above"
      tabindex="-1"
      class.can-grab={@can_grab}
      class.grabbing={dragging.held is not none}
      on.pointerdown={await press(event)}
      on.pointermove={follow(event)}
      on.pointerup={if is_dragging(event) { steps.finish_drag() }}
      on.pointercancel={if is_dragging(event) { dragging.cancel() }}
      // Two fingers may zoom and move the page, but not during a drag.
      on.touchmove={if dragging.held is not none { event.prevent_default() }}
    ></canvas>
    if workshop.plan == Corridor.corner.first_plan() { <Welcome/> }
    if workshop.plan == Corridor.hallway(first_widths).first_plan() { <HallwayWelcome/> }
    <p class="tally" aria-hidden="true">{words.cells(workshop.sofa.score)}</p>
    if workshop.is_from_link { <p class="origin">"This route is from a link"</p> }
    <Legend/>
  </div>
}

view Welcome() {
  <p class="hint">
    <strong>"Drag a numbered pose,"</strong>
    " or turn it by a white knob. Every change carves a fresh block, "
    "so a better pose brings the foam back."
  </p>
}

view HallwayWelcome() {
  <p class="hint">
    <strong>"Drag an inner wall or the door's edge,"</strong>
    " or type the widths of your own hallway, and see what gets through."
  </p>
}

view Legend() {
  <ul aria-label="Colors">
    <li><i style.background-color={workshop.fabric.color}></i>"Your sofa"</li>
    <li><i style.background-color={foam.foam_color}></i>"Still to be shaved"</li>
    <li><i style.background-color={foam.costliest_color}></i>"The costliest cut"</li>
    if workshop.sofa.offcut_count() > 0 {
      <li><i style.background-color={foam.offcut_color}></i>"Breaks off"</li>
    }
    if @nudged_pose is not none {
      <li><i class="dashed" style.border-color={nudge_color}></i>"After the nudge"</li>
    }
  </ul>
}
