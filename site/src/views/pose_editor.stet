// The chosen pose in numbers, and the buttons that change the route.
import icons { Icon }
import widgets/menus
import ../rules/carrying { destinations }
import ../rules/route { Pose }
import ../state/editing
import ../state/history
import ../state/playhead
import ../state/workshop
import ./undoable_stepper { UndoableStepper }

pub view PoseEditor() {
  pose = editing.pose
  route = workshop.plan.route

  <section class="panel editor">
    <div class="row">
      <h2>"Pose {playhead.pose_index + 1} of {route.poses.size}"</h2>
      <button class="ghost small end" disabled={not route.can_add()} on.click={editing.add_pose()}>
        <Icon name={icons.circle_plus}/> "Add pose"
      </button>
      <button
        class="ghost small"
        disabled={not route.can_remove()}
        on.click={editing.remove_pose()}
      >
        <Icon name={icons.trash}/> "Remove"
      </button>
    </div>
    <div class="fields" key={(workshop.level, playhead.pose_index)}>
      <PoseField
        label="Across"
        unit="cm"
        number={pose.x}
        on.set={editing.set_pose(Pose(value, pose.y, pose.angle))}
      />
      <PoseField
        label="Down"
        unit="cm"
        number={pose.y}
        on.set={editing.set_pose(Pose(pose.x, value, pose.angle))}
      />
      <PoseField
        label="Turn"
        unit="degrees"
        number={pose.angle}
        on.set={editing.set_pose(Pose(pose.x, pose.y, value))}
      />
    </div>
    <div class="row history">
      <button class="ghost small" disabled={not history.can_undo} on.click={history.undo()}>
        <Icon name={icons.undo_2}/> "Undo"
      </button>
      <button class="ghost small" disabled={not history.can_redo} on.click={history.redo()}>
        <Icon name={icons.redo_2}/> "Redo"
      </button>
      <div class="end">
        <TryItIn/>
        <button
          class="ghost small"
          disabled={workshop.is_on_show(workshop.fresh_start)}
          on.click={editing.return_to(workshop.fresh_start)}
        >
          "Start over"
        </button>
      </div>
    </div>
  </section>
}

view TryItIn() {
  live offered = destinations(workshop.level)

  if not @offered.is_empty() {
    <menus.Menu class="ghost small">
      view label() { "Try it in…" }
      for level in @offered {
        <menus.MenuItem on.click={editing.try_in(level)}>{level.title}</menus.MenuItem>
      }
    </menus.Menu>
  }
}

view PoseField(label: Str, unit: Str, number: Int, on.set: Int) {
  <UndoableStepper
    kind={:pose}
    label={label}
    unit={unit}
    number={number}
    on.set={on.set(value)}
    on.focus={if playhead.is_playing { playhead.go_to_pose(playhead.pose_index) }}
  />
}
