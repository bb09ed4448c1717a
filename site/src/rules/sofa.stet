// What a plan makes of the block. The page runs the exported functions as Wasm, since their 64-bit
// arithmetic is slow in JavaScript.
import ./block { cell_count }
import ./carving { carve }
import ./corridor { Plan }
import ./pieces { largest_piece }
import ./trip { Trip }

// An offcut is foam that gets through, but isn't joined to the sofa.
pub type Fate = kept | offcut | shaved(moment: Int)

pub data Sofa { plan: Plan, fates: List<Fate>, score: Int }

// This takes nothing but the plan, and begins with a whole block, so no earlier cut can carry over.
export fn carve_sofa(plan: Plan) -> Sofa {
  motion = Trip(plan).motion()
  cuts = carve(plan.corridor.walls(), motion.steps)
  piece = largest_piece(cuts.map(cut => cut is none))
  fates = List<Fate>.filled_by(cell_count, cell => match cuts[cell] {
    some(step) => :shaved(motion.moments[step])
    none => if piece[cell] { :kept } else { :offcut }
  })

  Sofa { plan, fates, score: piece.count(is_in => is_in) }
}

export fn score(plan: Plan) -> Int { carve_sofa(plan).score }

pub fn Sofa.offcut_count(self) -> Int { @fates.count(fate => fate is :offcut) }

// How many cells are shaved off in each moment.
pub fn Sofa.losses(self) -> List<Int> {
  var losses = List.filled(Trip(@plan).moment_count(), 0)
  for fate in @fates {
    if fate is :shaved(moment) { losses[moment] += 1 }
  }

  losses
}

// The earliest of the moments that lose the most.
pub fn costliest_moment(losses: [Int]) -> Int {
  require not losses.is_empty()

  var costliest = 0
  for moment, loss in losses {
    if loss > losses[costliest] { costliest = moment }
  }

  costliest
}
