import ./corridor { Corridor, Plan }
import ./progress { Progress }

type Move = change | start_over | open_link | undo | redo | reload

fn plan_at(across: Int) -> Plan {
  var plan = Corridor.corner.first_plan()
  plan.route.poses[0].x = across
  plan
}

type Moves = List<Move> where it.size <= 20

test "however few steps are kept, Undo ends at the player's own route, and Redo comes all the way back" (
  moves: Moves,
) {
  max_steps = each(1, 2, 3)
  var progress = Progress(), trail = Trail(max_steps: max_steps)
  var state = LevelState { saved: progress.saved(:corner) }
  for index, move in moves {
    match move {
      :change | :start_over => {
        (plan, origin) = (plan_at(index), state.shown().origin)
        trail.add_step(state)
        progress.set_saved(state.saved)
        if move is :change {
          progress.save_change(Attempt { plan, origin })
        } else {
          progress.save_return(origin, Attempt { plan, origin: :own })
        }

        state = LevelState { saved: progress.saved(:corner) }
      }
      :open_link => {
        trail.add_step(state)
        state.opened_link = plan_at(index)
      }
      :undo => if trail.undo(state) is some(to) { state = to }
      :redo => if trail.redo(state) is some(to) { state = to }
      :reload => trail = Trail(max_steps: max_steps)
    }
  }

  var undone = List<LevelState>()
  while trail.can_undo(state) {
    undone.push(state)
    state = trail.undo(state) else panic("Undo was on")
  }

  expect state.shown().origin is :own and trail.undo(state) is none
  for expected in undone.reversed() {
    expect trail.can_redo() and trail.redo(state) == expected
    state = expected
  }
}
