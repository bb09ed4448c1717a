// What a plan makes of the block.
import ./block { cell_count }
import ./carving { carve }
import ./corridor { Plan }
import ./pieces { largest_piece }
import ./trip { Trip }

// An offcut is foam that gets through, but isn't joined to the sofa.
pub type Fate = kept | offcut | shaved(moment: Int)

pub type Sofa { pub readonly plan: Plan, pub readonly fates: List<Fate>, pub readonly score: Int }

// A Sofa can only be made here, from a plan and a whole block, so no earlier cut can carry over.
pub fn Sofa.new(plan: Plan) -> Sofa {
  motion = Trip(plan).motion()
  cuts = carve(plan.corridor.walls(), motion.steps)
  piece = largest_piece(cuts.map(cut => cut is none))
  fates = List<Fate>.filled_by(cell_count, cell => match cuts[cell] {
    some(step) => :shaved(motion.moments[step])
    none => if piece[cell] { :kept } else { :offcut }
  })

  Sofa { plan, fates, score: piece.count(is_in => is_in) }
}

pub fn Sofa.offcut_count(self) -> Int { @fates.count(fate => fate is :offcut) }

// How many cells are shaved off in each moment.
pub fn Sofa.losses(self) -> List<Int> {
  var losses = List.filled(Trip(@plan).moment_count(), 0)
  for fate in @fates {
    if fate is :shaved(moment) { losses[moment] += 1 }
  }

  losses
}

// The earliest of the moments that lose the most.
pub fn costliest_moment(losses: [Int]) -> Int {
  require not losses.is_empty()

  var costliest = 0
  for moment, loss in losses {
    if loss > losses[costliest] { costliest = moment }
  }

  costliest
}
