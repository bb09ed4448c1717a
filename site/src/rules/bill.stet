// Charges each cell that the sofa lacks to one moment of the trip, unless it was trimmed before it.
import ./block { cell_count }
import ./corridor { Plan }
import ./pieces { are_joined, moments_joined, outlasting }
import ./sofa { Fate, Sofa, carve_sofa }
import ./trip { Trip }

// The moment that each cell is charged to, and how many cells each moment is charged.
pub data Bill { sofa: Sofa, charges: List<Int?>, losses: List<Int> }

spec fn foam_after(moment: Int, fates: [Fate]) -> List<Bool> {
  fates.map(fate => if fate is :shaved(cut) { moment < cut } else { fate is not :trimmed })
}

// Whether a cell that set out has been shaved off as a moment ends, or is no longer joined to the
// sofa's cells.
spec fn is_lost_by(moment: Int, fates: [Fate], cell: Int) -> Bool {
  require 0 <= cell < fates.size

  foam = foam_after(moment, fates)
  fates[cell] is not :trimmed
    and (not foam[cell]
      or any own, fate in fates { fate is :kept and not are_joined(foam, own, cell) })
}

pub fn bill_for(plan: Plan) -> Bill {
  spec fates = result.sofa.fates
  claim result.sofa == carve_sofa(plan)
  claim result.charges.size == cell_count and result.losses.size == Trip(plan).moment_count()

  // A cell is charged to the first moment at whose end it's lost.
  claim every cell, charge in result.charges {
    every moment in 0..result.losses.size {
      is_lost_by(moment, fates, cell) == (charge is some(first) and first <= moment)
    }
  }

  claim every moment, loss in result.losses { loss == result.charges.count(it => it == moment) }

  // No lost cell is left off the chart or is on it twice, and nothing that's kept or trimmed is on
  // it.
  claim every cell, charge in result.charges {
    (charge is none) == (fates[cell] is :kept | :trimmed)
  }

  claim result.losses.sum() + result.sofa.trimmed_count() + result.sofa.score == cell_count

  sofa = carve_sofa(plan)
  end = Trip(plan).moment_count()
  prove foam_after(end - 1, sofa.fates) == sofa.fates.map(fate => fate.gets_through())
  charges = charges_for(sofa.fates, end)
  prove charges.map(it => it is none) == sofa.fates.map(fate => fate is :kept | :trimmed)
  Bill { sofa, charges, losses: tally(charges, end) }
}

fn charges_for(fates: [Fate], end: Int) -> List<Int?> {
  proved require fates.size == cell_count, end > 0
  proved require every fate in fates {
    if fate is :shaved(moment) { 0 <= moment < end }
  }

  proved require is_one_piece(fates, end)
  claim result.size == cell_count
  claim every cell, charge in result {
    every moment in 0..end {
      is_lost_by(moment, fates, cell) == (charge is some(first) and first <= moment)
    }
  }

  claim every cell, charge in result { (charge is none) == (fates[cell] is :kept | :trimmed) }

  lifetimes = fates.map(fate => match fate {
    :kept | :offcut => end
    :shaved(moment) => moment
    :trimmed => 0
  })

  prove every moment in 0..end { foam_after(moment, fates) == outlasting(moment, lifetimes) }
  held = match fates.find(:kept) {
    some(own) => moments_joined(lifetimes, own, end)
    none => lifetimes
  }

  List.filled_by(cell_count, cell => if held[cell] < end and fates[cell] is not :trimmed {
    some(held[cell])
  } else {
    none
  })
}

// Whether the sofa is one whole piece of what gets through, or else nothing does.
spec fn is_one_piece(fates: [Fate], end: Int) -> Bool {
  (fates.has(:kept) or not fates.has(:offcut)) and every own, fate in fates {
    every cell, other in fates {
      if fate is :kept {
        are_joined(foam_after(end - 1, fates), own, cell) == (other is :kept)
      }
    }
  }
}

fn tally(charges: [Int?], moment_count: Int) -> List<Int> {
  claim result.size == moment_count
  claim every moment, loss in result { loss == charges.count(it => it == moment) }
  claim result.sum() == charges.count(it => it is not none)

  var losses = List.filled(moment_count, 0)
  for charge in charges {
    if charge is some(moment) { losses[moment] += 1 }
  }

  losses
}

// How many of a moment's charges are for cells that it breaks away, and doesn't shave off.
pub fn Bill.broken_away(self, moment: Int) -> Int {
  var broken = 0
  for cell, charge in @charges {
    if charge == moment and @sofa.fates[cell] != :shaved(moment) { broken += 1 }
  }

  broken
}

// The earliest of the moments that lose the most.
pub fn costliest_moment(losses: [Int]) -> Int {
  require not losses.is_empty()
  claim 0 <= result < losses.size
  claim every loss in losses { loss <= losses[result] }
  claim every loss in losses[..result] { loss < losses[result] }

  var costliest = 0
  for moment, loss in losses {
    if loss > losses[costliest] { costliest = moment }
  }

  costliest
}
