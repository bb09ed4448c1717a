import ./corridor { Corridor }
import ./progress { Progress }

type Move = change | start_over | open_link | undo | redo | reload

fn plan_at(across: Int) -> Plan {
  var plan = Corridor.corner.first_plan()
  plan.route.poses[0].x = across
  plan
}

type Moves = List<Move> where it.size <= 20

test "however few steps are kept, Undo ends at the player's own route, and Redo comes all the way back" (
  moves: Moves,
) {
  max_steps = each(1, 2, 3)
  var progress = Progress(), trail = Trail(max_steps: max_steps)
  var draft = Draft { saved: progress.saved(:corner) }
  for index, move in moves {
    match move {
      :change | :start_over => {
        (plan, origin) = (plan_at(index), draft.shown().origin)
        trail.add_step(draft)
        progress.set_saved(draft.saved)
        if move is :change {
          progress.save_change(Attempt { plan, origin })
        } else {
          progress.save_return(origin, Attempt { plan, origin: :own })
        }

        draft = Draft { saved: progress.saved(:corner) }
      }
      :open_link => {
        trail.add_step(draft)
        draft.borrowed = plan_at(index)
      }
      :undo => if trail.undo(draft) is some(to) { draft = to }
      :redo => if trail.redo(draft) is some(to) { draft = to }
      :reload => trail = Trail(max_steps: max_steps)
    }
  }

  var undone = List<Draft>()
  while trail.can_undo(draft) {
    undone.push(draft)
    draft = trail.undo(draft) else panic("Undo was on")
  }

  expect draft.shown().origin is :own and trail.undo(draft) is none
  for expected in undone.reversed() {
    expect trail.can_redo() and trail.redo(draft) == expected
    draft = expected
  }
}
