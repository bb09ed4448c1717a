// Undo and Redo. Each level has its own steps, which last until the page is reloaded.
import ../rules/corridor { Level }
import ../rules/level_state { LevelState }
import ../rules/trail { Trail }
import ./dragging
import ./opened_links
import ./saves
import ./workshop

var trails = Level.all.map(_ => Trail())

pub live can_undo = @trails[Int(workshop.level)].can_undo(workshop.state)
pub live can_redo = @trails[Int(workshop.level)].can_redo()

// Call this just before a step, so that Undo comes back to here.
pub fn remember() { @trails[Int(workshop.level)].add_step(workshop.state) }

pub fn forget(level: Level) { @trails[Int(level)] = Trail() }

pub fn undo() {
  dragging.cancel()
  if @trails[Int(workshop.level)].undo(workshop.state) is some(earlier) { restore(earlier) }
}

pub fn redo() {
  dragging.cancel()
  if @trails[Int(workshop.level)].redo(workshop.state) is some(later) { restore(later) }
}

// This sets no record, and lists no hallway.
fn restore(restored: LevelState) {
  if restored.saved != workshop.state.saved {
    saves.save(workshop.level, it => it.set_saved(restored.saved))
  }

  opened_links.set(workshop.level, restored.opened_link)
}
