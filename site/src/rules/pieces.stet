// Finds the largest connected piece of foam. Cells are connected by their sides, since two that
// only share a corner would fall apart.
import ./block { Cell, cell_count, columns }

// Whether each cell is in the largest piece. Of two equal pieces, it takes the one that begins
// first.
pub fn largest_piece(foam: [Bool]) -> List<Bool> {
  require foam.size == cell_count

  // A piece is named after its first cell.
  var piece_of = List<Cell?>.filled(cell_count, none)
  var largest: Cell = 0, largest_size = 0
  for cell in 0..cell_count {
    if not foam[cell] or piece_of[cell] is not none { continue }
    size = flood(foam, edit piece_of, cell)
    if size > largest_size { (largest, largest_size) = (cell, size) }
  }

  piece_of.map(piece => piece == largest)
}

// Marks all the foam that's connected to `first`, and returns how many cells that is.
fn flood(foam: [Bool], edit piece_of: List<Cell?>, first: Cell) -> Int {
  var found: List<Cell> = [first]
  piece_of[first] = first
  var visited = 0
  while visited < found.size {
    for next in neighbors(found[visited]) {
      if foam[next] and piece_of[next] is none {
        piece_of[next] = first
        found.push(next)
      }
    }

    visited += 1
  }

  found.size
}

// At an edge of the block, the cell itself stands in for the missing neighbor.
fn neighbors(cell: Cell) -> [Cell; 4] {
  [
    if cell % columns > 0 { cell - 1 } else { cell },
    if cell % columns < columns - 1 { cell + 1 } else { cell },
    if cell >= columns { cell - columns } else { cell },
    if cell < cell_count - columns { cell + columns } else { cell },
  ]
}
