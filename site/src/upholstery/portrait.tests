import ../rules/block { cell_count, columns }

fn slab(from: Int, to: Int) -> List<Bool> {
  List.filled_by(cell_count, cell => from <= cell % columns < to)
}

fn solid_pixels(cells: List<Bool>) -> List<Int> {
  pixels = portrait(cells, :teal)
  List.filled_by(width * height, at => at).filter(at => pixels[at * 4 + 3] == 255)
}

test "no foam makes an empty picture" { expect portrait(slab(0, 0), :teal).all(byte => byte == 0) }

test "even the whole block stays inside the picture" {
  solid = solid_pixels(slab(0, columns))
  expect solid.size > 2 * solid_pixels(slab(0, 50)).size > 0
  expect solid.all(at => 0 < at % width < width - 1 and 0 < at / width < height - 1)
}

test "a crumb in any corner of the block can be painted" {
  crumb = each(0, columns - 1, cell_count - columns, cell_count - 1)
  expect solid_pixels(List.filled_by(cell_count, cell => cell == crumb)).size < 100
}

test "a sofa that's two cells deep is upholstered" {
  strip = List.filled_by(cell_count, cell => 60 <= cell % columns < 110 and cell / columns < 2)
  expect solid_pixels(strip).size > 1000
}
