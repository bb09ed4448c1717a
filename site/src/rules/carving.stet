// Carries a whole block past the walls, and finds what they shave off.
part carving_proof

import ./block { cell_count, columns, rows }
import ./contact { Gap, Step, Wall, wall_faces }

// The columns from `from` up to `to`, in one row.
data Span { from: Int, to: Int } where 0 <= from <= to <= columns

fn Span.has(self, column: Int) -> Bool { @from <= column < @to }

pub spec fn is_hit(walls: [Wall], step: Step, cell: Int) -> Bool {
  any wall in walls { step.meets(wall, cell % columns, cell / columns) }
}

// Whether `cut` is the first of the steps before `end` in which the cell meets a wall.
pub spec fn is_first_hit(cut: Int?, walls: [Wall], steps: [Step], end: Int, cell: Int) -> Bool {
  require 0 <= end <= steps.size

  match cut {
    some(index) => 0 <= index < end
      and is_hit(walls, steps[index], cell)
      and every i in 0..index { not is_hit(walls, steps[i], cell) }
    none => every i in 0..end { not is_hit(walls, steps[i], cell) }
  }
}

// For each cell, the index of the first step in which it meets a wall, or none if it never does.
// Finding a nudge carves hundreds of blocks, and asking about every cell at every step would be too
// slow for that. So each row is first narrowed to the span that could lose something.
pub fn carve(walls: [Wall], steps: [Step]) -> List<Int?> {
  claim result.size == cell_count
  claim every cell in 0..cell_count { is_first_hit(result[cell], walls, steps, steps.size, cell) }

  var cuts = List<Int?>.filled(cell_count, none)
  var remaining = List.filled(rows, Span { from: 0, to: columns })
  for index, step in steps {
    // No foam lies outside its row's remaining span, so nothing there needs a look.
    invariant covers(remaining, cuts)
    invariant every cell in 0..cell_count { is_first_hit(cuts[cell], walls, steps, index, cell) }

    spec before = cuts
    for done, wall in walls {
      invariant every cell in 0..cell_count {
        cuts[cell]
          == if before[cell] is none and is_hit(walls[..done], step, cell) {
            some(index)
          } else {
            before[cell]
          }
      }

      shave(edit cuts, edit remaining, wall, step, index)
    }
  }

  cuts
}

fn shave(edit cuts: List<Int?>, edit remaining: List<Span>, wall: Wall, step: Step, index: Int) {
  proved require covers(remaining, cuts)
  claim covers(remaining, cuts)
  claim every cell in 0..cell_count {
    cuts[cell] == cut_after(old cuts[cell], wall, step, index, cell)
  }

  for row, span in spans_at_risk(remaining, wall, step) {
    invariant every cell in 0..cell_count {
      cuts[cell]
        == if cell / columns < row {
          cut_after(old cuts[cell], wall, step, index, cell)
        } else {
          old cuts[cell]
        }
    }

    if span.from == span.to { continue }
    shave_row(edit cuts, row, span, wall, step, index)
    remaining[row] = without_cut_ends(remaining[row], row, cuts)
  }
}

fn shave_row(edit cuts: List<Int?>, row: Int, span: Span, wall: Wall, step: Step, index: Int) {
  proved require cuts.size == cell_count, 0 <= row < rows
  claim cuts.size == cell_count
  claim every cell in 0..cell_count {
    cuts[cell]
      == if cell / columns == row and span.has(cell % columns) {
        cut_after(old cuts[cell], wall, step, index, cell)
      } else {
        old cuts[cell]
      }
  }

  for column in span.from..span.to {
    cell = row * columns + column
    if cuts[cell] is none and step.meets(wall, column, row) { cuts[cell] = index }
  }
}

fn without_cut_ends(span: Span, row: Int, cuts: [Int?]) -> Span {
  proved require cuts.size == cell_count, 0 <= row < rows
  claim every cell in 0..cell_count {
    if cell / columns == row and span.has(cell % columns) and cuts[cell] is none {
      result.has(cell % columns)
    }
  }

  var from = span.from, to = span.to
  while from < to and cuts[row * columns + from] is not none { from += 1 }
  while from < to and cuts[row * columns + to - 1] is not none { to -= 1 }
  Span { from, to }
}

// Narrows each row's span to the cells that could meet the wall.
fn spans_at_risk(remaining: List<Span>, wall: Wall, step: Step) -> List<Span> {
  proved require remaining.size == rows
  claim keeps_all_at_risk(result, remaining, wall, step)

  var spans = remaining
  for face in wall_faces {
    invariant keeps_all_at_risk(spans, remaining, wall, step)

    before = Gap(step.from, wall, face)
    after = Gap(step.to, wall, face)
    if not is_open_anywhere(before) { continue }
    for row in 0..rows {
      spans[row] = without_clear_ends(spans[row], row, before, after)
    }
  }

  spans
}

fn is_open_anywhere(gap: Gap) -> Bool {
  gap.first + max(gap.per_column, 0) * columns + max(gap.per_row, 0) * rows >= 0
}

// Drops the cells at either end of a span for which neither gap is negative.
fn without_clear_ends(span: Span, row: Int, before: Gap, after: Gap) -> Span {
  claim every column in span.from..span.to {
    result.has(column) or (before.at(column, row) >= 0 and after.at(column, row) >= 0)
  }

  size = span.to - span.from
  if size == 0 { return span }
  head = min(
    clear_run(before.at(span.from, row), before.per_column, size),
    clear_run(after.at(span.from, row), after.per_column, size),
  )
  tail = min(
    clear_run(before.at(span.to - 1, row), -before.per_column, size - head),
    clear_run(after.at(span.to - 1, row), -after.per_column, size - head),
  )
  Span { from: span.from + head, to: span.to - tail }
}

// For how many cells, up to `limit`, a gap stays open if it changes by `slope` at each.
fn clear_run(gap: Int, slope: Int, limit: Int) -> Int {
  require limit >= 0
  claim 0 <= result <= limit
  claim every i in 0..result { gap + i * slope >= 0 }

  if gap < 0 { 0 } else if slope >= 0 { limit } else { min(gap / -slope + 1, limit) }
}
