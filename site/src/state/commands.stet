// What the keyboard can do.
import browser
import widgets/shortcuts { Command }
import ../rules/route { Shift }
import ./advice
import ./dragging
import ./editing
import ./history
import ./playhead
import ./workshop

pub type Order =
  | move(Shift)
  | choose(offset: Int)
  | add
  | remove
  | play
  | nudge
  | undo
  | redo
  | let_go

pub const all: List<Command<Order>> = [
  Command { id: :move(Shift { right: -1 }), label: "Slide left", keys: "left" },
  Command { id: :move(Shift { right: 1 }), label: "Slide right", keys: "right" },
  Command { id: :move(Shift { down: -1 }), label: "Slide up", keys: "up" },
  Command { id: :move(Shift { down: 1 }), label: "Slide down", keys: "down" },
  Command { id: :move(Shift { clockwise: -1 }), label: "Turn counterclockwise", keys: "q" },
  Command { id: :move(Shift { clockwise: 1 }), label: "Turn clockwise", keys: "e" },
  Command { id: :choose(-1), label: "Previous pose", keys: "," },
  Command { id: :choose(1), label: "Next pose", keys: "." },
  Command { id: :add, label: "Add a pose", keys: "a" },
  Command { id: :remove, label: "Remove the pose", keys: "delete" },
  Command { id: :play, label: "Play or pause", keys: "p" },
  Command { id: :nudge, label: "Take the nudge", keys: "n" },
  Command { id: :undo, label: "Undo", keys: "mod+z" },
  Command { id: :redo, label: "Redo", keys: "mod+shift+z" },
  Command { id: :let_go, label: "Cancel a drag", keys: "escape" },
]

var listener = shortcuts.Listener()

pub fn press(key: KeyEvent) {
  // An open menu passes on the keys that it has no use for, and they would edit the route.
  if document.active_element?.closest("[role=menu]") is not none { return }
  if @listener.press(key, all) is some(order) { obey(order) }
}

// In a field, `press` leaves the keys for Undo and Redo to the browser, which would undo the last
// typing in any field. This takes them from it.
pub fn take_undo_or_redo(key: KeyEvent) -> Order? {
  @listener.press(
    KeyEvent { ..key, in_text_field: false },
    all.filter(it => it.id is :undo | :redo),
  )
}

pub fn obey(order: Order) {
  // Nothing else may change the route while it's being dragged.
  if dragging.held is not none and order != :let_go { return }

  last_pose = workshop.plan.route.poses.size - 1
  match order {
    :move(shift) => editing.set_pose(editing.pose.shifted(shift))
    :choose(offset) => playhead.go_to_pose((playhead.pose_index + offset).clamp(0, last_pose))
    :add => editing.add_pose()
    :remove => editing.remove_pose()
    :play => playhead.play_or_pause()
    :nudge => advice.take_offer()
    :undo => history.undo()
    :redo => history.redo()
    :let_go => dragging.cancel()
  }
}
