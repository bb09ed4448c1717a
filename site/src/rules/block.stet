// The foam block is a grid of square cells, which are numbered row by row. It's as wide as the
// first hall of each fixed corridor, and far too long to turn there. Your Hallway's first hall may
// be wider, or so narrow that some rows are trimmed.

pub const columns = 170
pub const rows = 50
pub const cell_count = columns * rows
pub const cell_cm = 2

pub type Cell = Int where 0 <= it < cell_count

pub fn square_meters(cells: Int) -> F64 { F64(cells * cell_cm * cell_cm) / 10_000.0 }

expect square_meters(cell_count) == 3.4
