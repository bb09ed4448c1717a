// Charges each cell that the sofa lacks to one moment of the trip.
import ./block { cell_count }
import ./corridor { Plan }
import ./pieces { are_joined }
import ./sofa { Fate, Sofa, carve_sofa }
import ./trip { Trip }

// The moment that each cell is charged to, and how many cells each moment is charged.
pub data Bill { sofa: Sofa, charges: List<Int?>, losses: List<Int> }

spec fn foam_after(moment: Int, fates: [Fate]) -> List<Bool> {
  fates.map(fate => if fate is :shaved(cut) { moment < cut } else { true })
}

// Whether a cell has been shaved off as a moment ends, or is no longer joined to the sofa's cells.
spec fn is_lost_by(moment: Int, fates: [Fate], cell: Int) -> Bool {
  require 0 <= cell < fates.size

  foam = foam_after(moment, fates)
  not foam[cell] or any own, fate in fates { fate is :kept and not are_joined(foam, own, cell) }
}

pub fn bill_for(plan: Plan) -> Bill {
  spec fates = result.sofa.fates
  claim result.sofa == carve_sofa(plan)
  claim result.charges.size == cell_count and result.losses.size == Trip(plan).moment_count()

  // A cell is charged to the first moment at whose end it's lost.
  claim every cell, charge in result.charges {
    every moment in 0..result.losses.size {
      is_lost_by(moment, fates, cell) == (charge is some(first) and first <= moment)
    }
  }

  claim every moment, loss in result.losses { loss == result.charges.count(it => it == moment) }

  // No lost cell is left off the chart or is on it twice, and none of the sofa is on it.
  claim every cell, charge in result.charges { (charge is none) == (fates[cell] is :kept) }
  claim result.losses.sum() + result.sofa.score == cell_count

  sofa = carve_sofa(plan)
  charges = sofa.fates.map(fate => if fate is :shaved(moment) { some(moment) } else { none })
  Bill { sofa, charges, losses: tally(charges, Trip(plan).moment_count()) }
}

fn tally(charges: [Int?], moment_count: Int) -> List<Int> {
  claim result.size == moment_count
  claim every moment, loss in result { loss == charges.count(it => it == moment) }
  claim result.sum() == charges.count(it => it is not none)

  var losses = List.filled(moment_count, 0)
  for charge in charges {
    if charge is some(moment) { losses[moment] += 1 }
  }

  losses
}

// The earliest of the moments that lose the most.
pub fn costliest_moment(losses: [Int]) -> Int {
  require not losses.is_empty()
  claim 0 <= result < losses.size
  claim every loss in losses { loss <= losses[result] }
  claim every loss in losses[..result] { loss < losses[result] }

  var costliest = 0
  for moment, loss in losses {
    if loss > losses[costliest] { costliest = moment }
  }

  costliest
}
