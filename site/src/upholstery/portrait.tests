import ../rules/block { cell_count, columns, rows }

fn slab(from: Int, to: Int) -> List<Bool> {
  List.filled_by(cell_count, cell => from <= cell % columns < to)
}

fn solid_pixels(cells: List<Bool>) -> List<Int> {
  pixels = portrait(cells, :teal)
  List.filled_by(width * height, at => at).filter(at => pixels[at * 4 + 3] == 255)
}

test "no foam makes an empty picture" { expect portrait(slab(0, 0), :teal).all(byte => byte == 0) }

test "even the whole block stays inside the picture" {
  solid = solid_pixels(slab(0, columns))
  expect solid.size > 2 * solid_pixels(slab(0, 50)).size > 0
  expect solid.all(at => 0 < at % width < width - 1 and 0 < at / width < height - 1)
}

test "a crumb in any corner of the block can be painted" {
  crumb = each(0, columns - 1, cell_count - columns, cell_count - 1)
  expect 0 < solid_pixels(List.filled_by(cell_count, cell => cell == crumb)).size < 100
}

test "a sofa that's two cells deep is upholstered" {
  strip = List.filled_by(cell_count, cell => 60 <= cell % columns < 110 and cell / columns < 2)
  expect solid_pixels(strip).size > 1000
}

type Column = Int where 0 <= it < columns
type Row = Int where 0 <= it < rows
type Extent = Int where 1 <= it <= 12

test "whatever the shape, each of its cells is stuffed, and none that's well clear of it" (
  patches: [(Column, Row, Extent, Extent); 3],
) {
  set_time_limit(5m)
  cells = List.filled_by(cell_count, cell => is_near(patches, cell, 0))
  sofa = stuff(cells) else panic("each patch has a cell")
  for cell, is_in in cells {
    inset = sofa.inset(F64(cell % columns * 2 + 1), F64(cell / columns * 2 + 1))
    if is_in { expect inset > 0.0 }
    if not is_near(patches, cell, 2) { expect inset < 0.0 }
  }
}

fn is_near(patches: [(Column, Row, Extent, Extent)], cell: Int, margin: Int) -> Bool {
  patches.any(((left, top, across, down)) => {
    left - margin <= cell % columns < left + across + margin
      and top - margin <= cell / columns < top + down + margin
  })
}
