// A block that has this picture in its top left corner.
fn drawn(picture: [Str]) -> List<Bool> {
  var foam = List.filled(cell_count, false)
  for row, line in picture {
    for column, mark in line.bytes { foam[row * columns + column] = mark == '#' }
  }

  foam
}

fn kept(foam: [Bool]) -> List<Bool> {
  piece = largest_piece(foam)
  expect piece.size == piece.cells.count(is_in => is_in)
  piece.cells
}

test "the largest piece is kept, wherever it lies and however it winds" {
  expect kept(drawn(["##..#.#", "#...#.#", "..#####"])) == drawn(["....#.#", "....#.#", "..#####"])
}

test "cells that only share a corner are separate pieces" {
  expect kept(drawn(["##...", "..###"])) == drawn(["", "..###"])
}

test "of two equal pieces, only the first is kept" {
  expect kept(drawn(["##.##"])) == drawn(["##"])
}

test "the end of one row isn't joined to the start of the next" {
  foam = List.filled_by(cell_count, cell => columns - 2 <= cell < columns + 3)
  expect kept(foam) == drawn(["", "###"])
}

test "a block that's whole, or all gone, stays as it is" {
  foam = List.filled(cell_count, each(true, false))
  expect kept(foam) == foam
}
