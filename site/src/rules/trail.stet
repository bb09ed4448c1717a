// A level's steps to undo and redo. When those run out, Undo still leads from a link's route to the
// player's own.
import extra/undo { History }
import ./corridor { Plan }
import ./progress { Attempt, Saved }

// What's saved, and any link's route that lies on top of it, unchanged.
pub data Draft { saved: Saved, borrowed: Plan? = none }

pub fn Draft.shown(self) -> Attempt {
  match @borrowed {
    some(plan) => Attempt { plan, origin: :link }
    none => @saved.latest
  }
}

// Beneath a link's route is the saved one, and beneath that is any route that it replaced.
fn Draft.beneath(self) -> Draft? {
  if @borrowed is not none { return Draft { saved: @saved } }
  Draft { saved: Saved { latest: Attempt { plan: try @saved.replaced, origin: :own } } }
}

// `lifted` has the drafts that Undo took away once the history had run out, for Redo to put back.
pub type Trail { history: History<Draft>, lifted: List<Draft> = [] }

pub fn Trail.new(max_steps: Size = 1000) -> Trail { Trail { history: History.new(max_steps) } }

pub fn Trail.can_undo(self, draft: Draft) -> Bool {
  // Undo is never off while a link's route hides one of the player's own.
  claim if draft.shown().origin is :link and draft.saved.own_plan() is not none { result }

  @history.can_undo() or draft.beneath() is not none
}

pub fn Trail.can_redo(self) -> Bool { not @lifted.is_empty() or @history.can_redo() }

pub fn Trail.add_step(edit self, before: Draft) {
  @lifted.clear()
  @history.record(before)
}

// These two give the draft to go to, or none if there's no such step.
pub fn Trail.undo(edit self, from: Draft) -> Draft? {
  // With no other step, Undo takes away one link's route, and keeps the player's own.
  claim if not (old @history).can_undo() and from.saved.own_plan() is some(own) {
    if from.shown().origin is :link {
      result is some(to)
        and to.borrowed is none
        and to.saved.own_plan() == own
        and (to.shown() == (Attempt { plan: own, origin: :own }) or from.borrowed is not none)
    }
  }

  var draft = from
  if @history.undo(edit draft) { return draft }
  beneath = try from.beneath()
  @lifted.push(from)
  beneath
}

pub fn Trail.redo(edit self, from: Draft) -> Draft? {
  if @lifted.pop() is some(lifted) { return lifted }
  var draft = from
  if @history.redo(edit draft) { draft } else { none }
}
