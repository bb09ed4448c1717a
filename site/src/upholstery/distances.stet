// How far each point is from some of the block's cells. The stuffing is shaped by these distances.
import ../rules/block { cell_cm, columns, rows }

// The grid runs this many cells past each side of the block, to hold the sofa's shadow.
const margin = 10
const width = columns + 2 * margin
const height = rows + 2 * margin

pub const far = 1000.0

pub type Distances { cm: List<F64> }

// `is_source` is given a column and a row, which may be outside the block.
pub fn distances_from(is_source: fn(Int, Int) -> Bool) -> Distances {
  var cm = List.filled_by(
    width * height,
    at => if is_source(at % width - margin, at / width - margin) { 0.0 } else { far },
  )
  for at in width + 1..cm.size { spread(edit cm, at, -1) }
  for at in reverse 0..cm.size - width - 1 { spread(edit cm, at, 1) }

  // Blurring hides the cells' steps, as a layer of wadding would.
  for _ in 0..3 { cm = blurred(blurred(cm, 1), width) }
  Distances { cm }
}

const least_inset = 0.6

// How far each point is inside a shape's outline. Outside, it's negative.
pub fn insets_of(is_inside: fn(Int, Int) -> Bool) -> Distances {
  from_outside = distances_from((column, row) => not is_inside(column, row))
  from_inside = distances_from(is_inside)
  cm = List.filled_by(width * height, at => {
    inset = from_outside.cm[at] - from_inside.cm[at]

    // The blur would rub out any part that's only a cell or two thick.
    if is_inside(at % width - margin, at / width - margin) {
      max(inset, least_inset)
    } else {
      inset
    }
  })

  Distances { cm }
}

// Tries the way through each of the four neighbors that come before this cell, or after it.
fn spread(edit cm: List<F64>, at: Int, side: Int) {
  beside = min(cm[at + side], cm[at + side * width])
  diagonal = min(cm[at + side * (width - 1)], cm[at + side * (width + 1)])
  cm[at] = min(cm[at], min(beside + F64(cell_cm), diagonal + F64(cell_cm) * 1.4))
}

fn blurred(cm: [F64], stride: Int) -> List<F64> {
  List.filled_by(
    cm.size,
    at => (cm[max(at - stride, 0)] + cm[at] + cm[min(at + stride, cm.size - 1)]) / 3.0,
  )
}

// The distance at a point, which is given in centimeters from the block's first corner.
pub fn Distances.at(self, x: F64, y: F64) -> F64 {
  (column, right) = locate(x, width)
  (row, down) = locate(y, height)
  at = row * width + column
  mix(mix(@cm[at], @cm[at + 1], right), mix(@cm[at + width], @cm[at + width + 1], right), down)
}

// The cell whose middle is just before a place, and how far that place is toward the next.
fn locate(cm: F64, count: Int) -> (Int, F64) {
  place = cm / F64(cell_cm) + F64(margin) - 0.5
  cell = place.floor().to_int_clamped(0, count - 2)
  (cell, (place - F64(cell)).clamp(0.0, 1.0))
}

fn mix(from: F64, to: F64, share: F64) -> F64 { from + (to - from) * share }

test "distances grow by a centimeter with each centimeter" {
  from_top = distances_from((_, row) => row < 0)
  expect from_top.at(100.0, 30.5).is_near(31.5, 0.001)
  from_right = distances_from((column, _) => column == 100)
  expect from_right.at(171.0, 50.0).is_near(30.0, 0.001)
}
