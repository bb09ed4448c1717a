// Your Hallway's widths in numbers, and the way back to earlier ones.
import icons { Icon }
import widgets/menus
import ../rules/widths { Opening, Widths }
import ../state/bests
import ../state/editing
import ../state/saves
import ../state/steps
import ./undoable_stepper { UndoableStepper }

pub view HallwayEditor(widths: Widths) {
  <section class="panel widths">
    <div class="row"><h2>"Widths"</h2><RecentHallways/></div>
    <div class="fields">
      for opening in Opening.all {
        <UndoableStepper
          kind={:width}
          label={opening.title}
          unit="cm"
          number={widths.at(opening)}
          on.set={steps.change_widths(widths.setting(opening, value))}
        />
      }
    </div>
  </section>
}

view RecentHallways() {
  <menus.Menu class="ghost small end">
    view label() { "Recent hallways" <Icon name={icons.chevron_down}/> }
    for it in saves.recent_hallways key (it.first_hall, it.door, it.last_hall) {
      <menus.MenuItem on.click={editing.return_to(bests.own_in(:hallway(it)))}>
        "{it.first_hall}/{it.door}/{it.last_hall}"
      </menus.MenuItem>
    }
    if saves.recent_hallways.is_empty() {
      <menus.MenuItem disabled={true} on.click={}>
        "Move a pose, and its hallway is listed here."
      </menus.MenuItem>
    }
  </menus.Menu>
}
