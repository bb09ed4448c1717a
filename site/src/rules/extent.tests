import ./block { cell_count }

fn extent_with(places: [(Int, Int)]) -> Extent? {
  extent_of(List.filled_by(cell_count, cell => places.has((cell % columns, cell / columns))))
}

expect extent_with([]) is none
expect extent_with([(169, 49)]) == Extent { length: 2, depth: 2 }
expect extent_with([(169, 0), (0, 49)]) == Extent { length: 340, depth: 100 }

test "the box reaches the furthest cell each way, whichever rows they're in" {
  expect extent_with([(20, 3), (30, 4), (10, 5), (20, 6)]) == Extent { length: 42, depth: 8 }
}
