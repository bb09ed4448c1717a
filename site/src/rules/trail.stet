// A level's steps to undo and redo. When those run out, Undo still leads from a link's route to the
// player's own.
import extra/undo { History }
import ./level_state { Attempt, LevelState }

// `lifted` has the states that Undo took away once the history had run out, for Redo to put back.
pub type Trail { history: History<LevelState>, lifted: List<LevelState> = [] }

pub fn Trail.new(max_steps: Size = 1000) -> Trail { Trail { history: History.new(max_steps) } }

pub fn Trail.can_undo(self, state: LevelState) -> Bool {
  // Undo is never off while a link's route hides one of the player's own.
  claim if state.shown().origin is :link and state.saved.own_plan() is not none { result }

  @history.can_undo() or state.beneath() is not none
}

pub fn Trail.can_redo(self) -> Bool { not @lifted.is_empty() or @history.can_redo() }

pub fn Trail.add_step(edit self, before: LevelState) {
  @lifted.clear()
  @history.record(before)
}

// These two give the state to go to, or none if there's no such step.
pub fn Trail.undo(edit self, from: LevelState) -> LevelState? {
  // With no other step, Undo takes away one link's route, and keeps the player's own.
  claim if not (old @history).can_undo() and from.saved.own_plan() is some(own) {
    if from.shown().origin is :link {
      result is some(to)
        and to.opened_link is none
        and to.saved.own_plan() == own
        and (to.shown() == (Attempt { plan: own, origin: :own }) or from.opened_link is not none)
    }
  }

  var state = from
  if @history.undo(edit state) { return state }
  beneath = try from.beneath()
  @lifted.push(from)
  beneath
}

pub fn Trail.redo(edit self, from: LevelState) -> LevelState? {
  if @lifted.pop() is some(lifted) { return lifted }
  var state = from
  if @history.redo(edit state) { state } else { none }
}
