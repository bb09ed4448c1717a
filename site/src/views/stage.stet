// The floor plan, with the block on it.
import browser
import ../drawing/floor_plan
import ../drawing/foam
import ../rules/route { floor_height, floor_width }
import ../state/playhead
import ../state/workshop

// The canvas has more pixels than it's shown with, so that it's sharp on a dense screen.
const canvas_width = 1600
const canvas_height = canvas_width * floor_height / floor_width

fn paint(pen: CanvasRenderingContext2D) {
  scale = F64(canvas_width) / F64(floor_width)
  pen.set_transform(scale, 0, 0, scale, 0, 0)
  time = playhead.time
  at = workshop.trip.placement_at(time)
  floor_plan.draw_floor(pen)
  foam.draw_foam(pen, at, workshop.sofa.fates, time, workshop.costliest, "#1f8a85")
  floor_plan.draw_walls(pen, workshop.corridor.walls())
  foam.draw_crumbs(pen, workshop.trip, workshop.sofa.fates, time)
  foam.draw_outline(pen, at, "#c99a2e")
}

pub view Stage() {
  task repaint {
    restart on workshop.plan, playhead.time

    await next_draw()
    paint(document.element("canvas#stage").get_context("2d") else return)
  }

  <div class="stage">
    <canvas
      id="stage"
      width={canvas_width}
      height={canvas_height}
      role="img"
      aria-label="The corridor and the foam block, from above"
    ></canvas>
    <Legend/>
  </div>
}

view Legend() {
  <ul aria-label="Colors">
    <li><i style.background-color="#1f8a85"></i>"Your sofa"</li>
    <li><i style.background-color={foam.foam_color}></i>"Still to be shaved"</li>
    <li><i style.background-color={foam.costliest_color}></i>"The costliest cut"</li>
    if workshop.sofa.offcut_count() > 0 {
      <li><i style.background-color={foam.offcut_color}></i>"Breaks off"</li>
    }
  </ul>
}
