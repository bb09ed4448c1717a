// What a plan makes of the block. The page runs the exported functions as Wasm, since their 64-bit
// arithmetic is slow in JavaScript.
part sofa_proof

import ./block { cell_count, columns, rows }
import ./carving { carve, is_first_hit, is_hit }
import ./contact {
  Frame, Speck, Step, Wall, is_in_wall, stays_out_of_the_wall, units_per_cm, wall_faces,
}
import ./corridor { Corridor, Level, Plan }
import ./pieces { is_first_of_its_size, is_piece_at, largest_piece, piece_size }
import ./trip { Motion, Placement, Trip }
import ./widths { first_widths }

// An offcut is foam that gets through, but isn't joined to the sofa. What's trimmed is gone before
// the trip begins.
pub type Fate = kept | offcut | shaved(moment: Int) | trimmed

pub fn Fate.gets_through(self) -> Bool { self is :kept | :offcut }

pub data Sofa { plan: Plan, fates: List<Fate>, score: Int }

// This takes nothing but the plan, and begins with a whole block, so no earlier cut can carry over.
export fn carve_sofa(plan: Plan) -> Sofa {
  spec foam = result.fates.map(fate => fate.gets_through())
  spec kept = result.fates.map(fate => fate is :kept)
  claim result.plan == plan and result.fates.size == cell_count

  // A cell is cut off if it meets a wall on this trip, and only then.
  claim every cell in 0..cell_count {
    foam[cell]
      == every step in Trip(plan).motion().steps { not is_hit(plan.corridor.walls(), step, cell) }
  }

  // It's trimmed if its row doesn't fit the first hall.
  claim every cell in 0..cell_count {
    (result.fates[cell] is :trimmed)
      == (not foam[cell] and cell / columns >= plan.corridor.fitting_rows())
  }

  // Otherwise its loss is put down to the moment of the first step in which it meets one.
  claim every cell in 0..cell_count {
    if result.fates[cell] is :shaved(moment) {
      first_meets_in(moment, plan.corridor.walls(), Trip(plan).motion(), cell)
    }
  }

  // The sofa is one whole piece of what's left, the score is its size, and no piece is larger.
  claim any first in 0..cell_count {
    is_piece_at(foam, first, kept) and result.score == piece_size(foam, first)
  }

  claim every cell in 0..cell_count { piece_size(foam, cell) <= result.score }
  claim is_first_of_its_size(foam, kept, result.score)

  // There's never more sofa to upholster than a player is scored for, or less.
  claim result.cells().count(is_in => is_in) == result.score

  // The figures account for the whole block, and count no cell twice.
  claim result.score + result.offcut_count() + result.shaved_count() + result.trimmed_count()
    == cell_count

  motion = Trip(plan).motion()
  cuts = carve(plan.corridor.walls(), motion.steps)
  piece = largest_piece(cuts.map(cut => cut is none))

  // The rows that don't fit begin inside a wall, so they're among the cuts.
  first_trimmed = plan.corridor.fitting_rows() * columns
  fates = List<Fate>.filled_by(cell_count, cell => match cuts[cell] {
    some(step) => if cell < first_trimmed { :shaved(motion.moments[step]) } else { :trimmed }
    none => if piece.cells[cell] { :kept } else { :offcut }
  })

  prove fates.map(fate => fate.gets_through()) == cuts.map(cut => cut is none)
  prove fates.map(fate => fate is :kept) == piece.cells
  prove fates.count(fate => fate is :kept) == piece.size
  proof each_cell_has_one_fate(fates)
  Sofa { plan, fates, score: piece.size }
}

spec fn first_meets_in(moment: Int, walls: [Wall], motion: Motion, cell: Int) -> Bool {
  any step in 0..motion.steps.size {
    is_first_hit(some(step), walls, motion.steps, motion.steps.size, cell)
      and motion.moments.get(step) == moment
  }
}

// Nudges and the best sofa are judged by this.
export fn score(plan: Plan) -> Int {
  spec foam = carve_sofa(plan).fates.map(fate => fate.gets_through())
  claim result == carve_sofa(plan).score

  // Foam that breaks off earns nothing, since the score is one piece's size, and none is larger.
  claim any first in 0..cell_count { result == piece_size(foam, first) }
  claim every cell in 0..cell_count { piece_size(foam, cell) <= result }

  carve_sofa(plan).score
}

// Whether each cell is part of the sofa, which is what gets upholstered.
pub fn Sofa.cells(self) -> List<Bool> {
  claim result.size == @fates.size
  claim every cell, is_in in result { is_in == (@fates[cell] is :kept) }

  @fates.map(fate => fate is :kept)
}

pub fn Sofa.offcut_count(self) -> Int { @fates.count(fate => fate is :offcut) }
pub fn Sofa.shaved_count(self) -> Int { @fates.count(fate => fate is :shaved(_)) }
pub fn Sofa.trimmed_count(self) -> Int { @fates.count(fate => fate is :trimmed) }
