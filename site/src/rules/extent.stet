// Measures a sofa, by the smallest box along the block's rows and columns that holds it.
import ./block { cell_cm, columns }

// In centimeters.
pub data Extent { length: Int, depth: Int }

pub fn extent_of(cells: [Bool]) -> Extent? {
  claim (result is none) == not cells.has(true)
  claim if result is some(it) {
    is_span(it.length, cells, :along) and is_span(it.depth, cells, :across)
  }

  Extent { length: try span(cells, :along), depth: try span(cells, :across) }
}

type Axis = along | across

fn Axis.place(self, cell: Int) -> Int {
  if self is :along { cell % columns } else { cell / columns }
}

// Whether any two of the cells fit within `cm`, and some two need all of it.
spec fn is_span(cm: Int, cells: [Bool], axis: Axis) -> Bool {
  every a in 0..cells.size {
    every b in 0..cells.size {
      if cells[a] and cells[b] { (axis.place(b) - axis.place(a) + 1) * cell_cm <= cm }
    }
  }
    and any a in 0..cells.size {
      any b in 0..cells.size {
        cells[a] and cells[b] and (axis.place(b) - axis.place(a) + 1) * cell_cm == cm
      }
    }
}

fn span(cells: [Bool], axis: Axis) -> Int? {
  claim (result is none) == not cells.has(true)
  claim if result is some(cm) { is_span(cm, cells, axis) }

  var first = try cells.find(true)
  var last = first
  for cell, is_in in cells {
    invariant 0 <= first < cells.size and cells[first] and 0 <= last < cells.size and cells[last]
    invariant every seen in 0..cell {
      if cells[seen] { axis.place(first) <= axis.place(seen) <= axis.place(last) }
    }

    if not is_in { continue }
    if axis.place(cell) < axis.place(first) { first = cell }
    if axis.place(cell) > axis.place(last) { last = cell }
  }

  (axis.place(last) - axis.place(first) + 1) * cell_cm
}
