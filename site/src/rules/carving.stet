// Carries a whole block past the walls, and finds what they shave off.
import ./block { cell_count, columns, rows }
import ./contact { Gap, Step, Wall, wall_faces }

// For each cell, the index of the first step in which it meets a wall, or none if it never does.
pub fn carve(walls: [Wall], steps: [Step]) -> List<Int?> {
  var cuts = List<Int?>.filled(cell_count, none)
  for index, step in steps {
    for wall in walls { shave(edit cuts, wall, step, index) }
  }

  cuts
}

fn shave(edit cuts: List<Int?>, wall: Wall, step: Step, index: Int) {
  for row, span in spans_at_risk(wall, step) {
    for column in span.from..span.to {
      cell = row * columns + column
      if cuts[cell] is none and step.meets(wall, column, row) { cuts[cell] = index }
    }
  }
}

// The columns from `from` up to `to`.
data Span { from: Int, to: Int } where 0 <= from <= to <= columns

// For each row, a span that has all its cells that could meet the wall. A search carves hundreds of
// blocks, and asking about every cell would be too slow for that.
fn spans_at_risk(wall: Wall, step: Step) -> List<Span> {
  var spans = List.filled(rows, Span { from: 0, to: columns })
  for face in wall_faces {
    before = Gap(step.from, wall, face)
    after = Gap(step.to, wall, face)
    for row in 0..rows { spans[row] = trimmed(spans[row], row, before, after) }
  }

  spans
}

// Drops the cells at either end of a span for which neither gap is negative.
fn trimmed(span: Span, row: Int, before: Gap, after: Gap) -> Span {
  size = span.to - span.from
  if size == 0 { return span }
  head = min(
    clear_run(before.at(span.from, row), before.per_column, size),
    clear_run(after.at(span.from, row), after.per_column, size),
  )
  tail = min(
    clear_run(before.at(span.to - 1, row), -before.per_column, size - head),
    clear_run(after.at(span.to - 1, row), -after.per_column, size - head),
  )
  Span { from: span.from + head, to: span.to - tail }
}

// For how many cells, up to `limit`, a gap stays open if it changes by `slope` at each.
fn clear_run(gap: Int, slope: Int, limit: Int) -> Int {
  if gap < 0 { 0 } else if slope >= 0 { limit } else { min(gap / -slope + 1, limit) }
}
