// Carries a whole block past the walls, and finds what they shave off.
import ./block { cell_count, columns, rows }
import ./contact { Gap, Step, Wall, wall_faces }

// The columns from `from` up to `to`, in one row.
data Span { from: Int, to: Int } where 0 <= from <= to <= columns

// For each cell, the index of the first step in which it meets a wall, or none if it never does.
// Finding a nudge carves hundreds of blocks, and asking about every cell at every step would be too
// slow for that. So each row is first narrowed to the span that could lose something.
pub fn carve(walls: [Wall], steps: [Step]) -> List<Int?> {
  var cuts = List<Int?>.filled(cell_count, none)
  var remaining = List.filled(rows, Span { from: 0, to: columns })
  for index, step in steps {
    for wall in walls {
      for row, span in spans_at_risk(remaining, wall, step) {
        if span.from == span.to { continue }
        shave(edit cuts, row, span, wall, step, index)
        remaining[row] = without_cut_ends(remaining[row], row, cuts)
      }
    }
  }

  cuts
}

fn shave(edit cuts: List<Int?>, row: Int, span: Span, wall: Wall, step: Step, index: Int) {
  for column in span.from..span.to {
    cell = row * columns + column
    if cuts[cell] is none and step.meets(wall, column, row) { cuts[cell] = index }
  }
}

fn without_cut_ends(span: Span, row: Int, cuts: [Int?]) -> Span {
  var from = span.from, to = span.to
  while from < to and cuts[row * columns + from] is not none { from += 1 }
  while from < to and cuts[row * columns + to - 1] is not none { to -= 1 }
  Span { from, to }
}

// Narrows each row's span to the cells that could meet the wall.
fn spans_at_risk(remaining: List<Span>, wall: Wall, step: Step) -> List<Span> {
  var spans = remaining
  for face in wall_faces {
    before = Gap(step.from, wall, face)
    after = Gap(step.to, wall, face)
    if not is_open_anywhere(before) { continue }
    for row in 0..rows { spans[row] = trimmed(spans[row], row, before, after) }
  }

  spans
}

fn is_open_anywhere(gap: Gap) -> Bool {
  gap.first + max(gap.per_column, 0) * columns + max(gap.per_row, 0) * rows >= 0
}

// Drops the cells at either end of a span for which neither gap is negative.
fn trimmed(span: Span, row: Int, before: Gap, after: Gap) -> Span {
  size = span.to - span.from
  if size == 0 { return span }
  head = min(
    clear_run(before.at(span.from, row), before.per_column, size),
    clear_run(after.at(span.from, row), after.per_column, size),
  )
  tail = min(
    clear_run(before.at(span.to - 1, row), -before.per_column, size - head),
    clear_run(after.at(span.to - 1, row), -after.per_column, size - head),
  )
  Span { from: span.from + head, to: span.to - tail }
}

// For how many cells, up to `limit`, a gap stays open if it changes by `slope` at each.
fn clear_run(gap: Int, slope: Int, limit: Int) -> Int {
  if gap < 0 { 0 } else if slope >= 0 { limit } else { min(gap / -slope + 1, limit) }
}
