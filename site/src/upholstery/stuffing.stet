// Gives a flat piece of foam a seat, a back and legs. Points are in centimeters from the block's
// first corner, and the sofa faces toward larger y.
import math { pi }
import ../rules/block { cell_cm, cell_count, columns, rows }
import ./distances { Distances, distances_from, insets_of }

pub const leg_height = 13.0
const seat_height = 33.0
const back_thickness = 19.0
const cushion_width = 58.0

pub type Stuffing {
  insets: Distances,
  from_behind: Distances,
  left: F64,
  right: F64,
  back: F64,
  front: F64,
}

fn in_cm(cells: Int) -> F64 { F64(cells * cell_cm) }

// This is none if there's no foam.
pub fn stuff(cells: [Bool]) -> Stuffing? {
  kept = List.filled_by(cell_count, cell => cell).filter(cell => cells[cell])
  kept_columns = kept.map(cell => cell % columns)
  var first_rows = List.filled(columns, cell_count)
  for cell in reverse kept { first_rows[cell % columns] = cell / columns }

  Stuffing {
    left: in_cm(try kept_columns.min()),
    right: in_cm(try kept_columns.max()) + in_cm(1),
    back: in_cm((try kept.first()) / columns),
    front: in_cm((try kept.last()) / columns + 1),
    insets: insets_of((column, row) => is_foam(cells, column, row)),
    from_behind: distances_from((column, row) => row < (first_rows.get(column) else cell_count)),
  }
}

fn is_foam(cells: [Bool], column: Int, row: Int) -> Bool {
  0 <= column < columns and 0 <= row < rows and cells[row * columns + column]
}

pub fn Stuffing.middle(self) -> (F64, F64) { ((@left + @right) / 2.0, (@back + @front) / 2.0) }

// How far a point is inside the sofa's outline. Outside, it's negative.
pub fn Stuffing.inset(self, x: F64, y: F64) -> F64 { @insets.at(x, y) }

// The sides are steep slopes and not cliffs, so that the light can tell which way they face.
pub fn Stuffing.height(self, x: F64, y: F64) -> F64 {
  inset = @inset(x, y)
  min(leg_height + inset * 13.0, max(@seat(x, y, inset), @backrest(x, y, inset)))
}

// A quarter of a circle, which rises from 0 to 1 as `share` does.
fn rounded(share: F64) -> F64 {
  left = 1.0 - share.clamp(0.0, 1.0)
  (1.0 - left * left).sqrt()
}

// The distance to the nearest multiple of `spacing`.
fn off_grid(place: F64, spacing: F64) -> F64 { (place - (place / spacing).round() * spacing).abs() }

// A row of equal cushions, with buttons in them.
fn Stuffing.seat(self, x: F64, y: F64, inset: F64) -> F64 {
  length = @right - @left
  cushion = length / max(1.0, (length / cushion_width).round())
  from_seam = off_grid(x - @left, cushion)
  from_button =
    off_grid(x - @left - cushion / 4.0, cushion / 2.0).hypot(off_grid(@front - y - 19.0, 34.0))
  dimple = 3.0 / (1.0 + from_button * from_button / 7.0)
  seat_height + 9.0 * rounded(inset / 11.0) * (0.4 + 0.6 * rounded(from_seam / 7.0)) - dimple
}

// The back is fluted like a shell, and sinks toward the front to make the arms.
fn Stuffing.backrest(self, x: F64, y: F64, inset: F64) -> F64 {
  fan = (x - @middle().0).atan2(@front + 30.0 - y)
  flute = (fan * 6.0 * pi).cos().abs()
  depth = back_thickness + 2.5 * flute - @from_behind.at(x, y)
  forward = (y - @back) / (@front - @back)
  top = seat_height + 31.0 - 19.0 * forward * forward + 1.5 * flute
  min(top + 8.0 * rounded(inset / 9.0) * rounded(depth / 9.0), top + depth * 5.0)
}

// How much of the room's light gets to a point, since the back shades the seat beside it.
pub fn Stuffing.openness(self, x: F64, y: F64, height: F64) -> F64 {
  from_back = (@from_behind.at(x, y) - back_thickness - 6.0).abs()
  from_seat = (height - seat_height - 9.0).abs()
  1.0 - 0.45 / (1.0 + (from_back + from_seat) / 7.0)
}

// A leg goes as far toward each corner as there's room for one.
pub fn Stuffing.legs(self) -> List<(F64, F64)> {
  spots = List
    .filled_by(cell_count, cell => (in_cm(cell % columns), in_cm(cell / columns)))
    .filter(((x, y)) => @inset(x, y) > 6.0)
  [(-1.0, -1.0), (1.0, -1.0), (-1.0, 2.0), (1.0, 2.0)].filter_map(
    ((right, forward)) => spots.max_by(((x, y)) => x * right + y * forward)
  )
}
