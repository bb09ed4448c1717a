part of carving

// Whether all the uncut cells are within their rows' spans.
spec fn covers(remaining: [Span], cuts: [Int?]) -> Bool {
  remaining.size == rows and cuts.size == cell_count and every cell in 0..cell_count {
    if cuts[cell] is none { remaining[cell / columns].has(cell % columns) }
  }
}

// A cell's cut, once one more wall has had its chance at it.
spec fn cut_after(cut: Int?, wall: Wall, step: Step, index: Int, cell: Int) -> Int? {
  if cut is none and step.meets(wall, cell % columns, cell / columns) { some(index) } else { cut }
}

// Whether `spans` has each remaining cell that meets the wall.
spec fn keeps_all_at_risk(spans: [Span], remaining: [Span], wall: Wall, step: Step) -> Bool {
  spans.size == rows and remaining.size == rows and every row in 0..rows {
    every column in 0..columns {
      if remaining[row].has(column) and step.meets(wall, column, row) { spans[row].has(column) }
    }
  }
}
