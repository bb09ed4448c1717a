// Finds the largest connected piece of foam. Cells are connected by their sides, since two that
// only share a corner would fall apart.
import ./block { Cell, cell_count, columns }

pub spec fn share_a_side(a: Int, b: Int) -> Bool {
  (a / columns - b / columns).abs() + (a % columns - b % columns).abs() == 1
}

// Whether the cells of `group` can be lifted away from the rest without tearing any foam.
pub spec fn lifts_off(foam: [Bool], group: [Bool]) -> Bool {
  foam.size == cell_count and group.size == cell_count and every a in 0..cell_count {
    every b in 0..cell_count {
      if foam[a] and foam[b] and share_a_side(a, b) { group[a] == group[b] }
    }
  }
}

// Two cells are in one piece if there's no lifting one of them away without the other.
pub spec fn are_joined(foam: [Bool], a: Int, b: Int) -> Bool {
  foam.size == cell_count
    and 0 <= a < cell_count
    and 0 <= b < cell_count
    and foam[a]
    and foam[b]
    and every group: List<Bool> {
      if lifts_off(foam, group) { group[a] == group[b] }
    }
}

pub spec fn is_piece_at(foam: [Bool], first: Int, piece: [Bool]) -> Bool {
  piece.size == cell_count
    and every cell in 0..cell_count { piece[cell] == are_joined(foam, first, cell) }
}

pub spec fn piece_size(foam: [Bool], first: Int) -> Int {
  range_list(0, cell_count).count(cell => are_joined(foam, first, cell))
}

// Whether no piece of this size has a cell that comes before all of `piece`.
pub spec fn is_first_of_its_size(foam: [Bool], piece: [Bool], size: Int) -> Bool {
  foam.size == cell_count and piece.size == cell_count and every cell in 0..cell_count {
    if foam[cell] and piece_size(foam, cell) == size {
      any own in 0..=cell { piece[own] }
    }
  }
}

// Whether each cell is in the piece, and how many are.
pub data Piece { cells: List<Bool>, size: Int }

// Of two equal pieces, this takes the one that begins first. With no foam, the piece is empty.
pub fn largest_piece(foam: [Bool]) -> Piece {
  require foam.size == cell_count
  claim any first in 0..cell_count {
    is_piece_at(foam, first, result.cells) and result.size == piece_size(foam, first)
  }

  claim every cell in 0..cell_count { piece_size(foam, cell) <= result.size }
  claim is_first_of_its_size(foam, result.cells, result.size)

  var largest = piece_at(foam, 0)
  spec var largest_first = 0
  var is_counted = largest.cells
  for first in 0..cell_count {
    // The largest so far is always one whole piece.
    invariant 0 <= largest_first < cell_count and is_piece_at(foam, largest_first, largest.cells)
    invariant largest.size == piece_size(foam, largest_first) and is_counted.size == cell_count
    invariant every cell in 0..cell_count {
      if cell < first or is_counted[cell] { piece_size(foam, cell) <= largest.size }
    }

    // Only a larger piece takes its place, so it wins any tie.
    invariant every cell in 0..largest_first { piece_size(foam, cell) < largest.size }

    if not foam[first] or is_counted[first] { continue }
    piece = piece_at(foam, first)
    prove every cell in 0..cell_count {
      if piece.cells[cell] { piece_size(foam, cell) == piece.size }
    } by {
      same_piece(foam, first, cell)
    }

    is_counted = List.filled_by(cell_count, cell => is_counted[cell] or piece.cells[cell])
    if piece.size > largest.size {
      largest = piece
      spec largest_first = first
    }
  }

  largest
}

proof fn same_piece(foam: [Bool], a: Int, b: Int) {
  require are_joined(foam, a, b)
  claim piece_size(foam, a) == piece_size(foam, b)
}

// A flood fill from `first`.
fn piece_at(foam: [Bool], first: Cell) -> Piece {
  require foam.size == cell_count
  claim is_piece_at(foam, first, result.cells) and result.size == piece_size(foam, first)

  var cells = List.filled(cell_count, false)
  if not foam[first] { return Piece { cells, size: 0 } }
  cells[first] = true
  var waiting: List<Cell> = [first]
  while waiting.pop() is some(cell) {
    invariant cells.size == cell_count and cells[first] and every a in waiting { cells[a] }
    invariant every a in 0..cell_count {
      if cells[a] { are_joined(foam, first, a) }
    }

    invariant every a in 0..cell_count {
      if cells[a] { waiting.has(a) or is_surrounded(foam, cells, a) }
    }

    for done, next in neighbors(cell) {
      invariant cells.size == cell_count
        and cells[first]
        and cells[cell]
        and every a in waiting { cells[a] }
      invariant every a in 0..cell_count {
        if cells[a] { are_joined(foam, first, a) }
      }

      invariant every a in 0..cell_count {
        if cells[a] and a != cell { waiting.has(a) or is_surrounded(foam, cells, a) }
      }

      invariant every b in neighbors(cell)[..done] {
        if foam[b] { cells[b] }
      }

      if foam[next] and not cells[next] {
        cells[next] = true
        waiting.push(next)
      }
    }
  }

  prove lifts_off(foam, cells)
  Piece { cells, size: cells.count(is_in => is_in) }
}

spec fn is_surrounded(foam: [Bool], cells: [Bool], a: Int) -> Bool {
  foam.size == cell_count and cells.size == cell_count and every b in 0..cell_count {
    if foam[b] and share_a_side(a, b) { cells[b] }
  }
}

// At an edge of the block, the cell itself stands in for the missing neighbor.
fn neighbors(cell: Cell) -> [Cell; 4] {
  claim every other in result { other == cell or share_a_side(cell, other) }
  claim every other in 0..cell_count {
    if share_a_side(cell, other) { result.has(other) }
  }

  [
    if cell % columns > 0 { cell - 1 } else { cell },
    if cell % columns < columns - 1 { cell + 1 } else { cell },
    if cell >= columns { cell - columns } else { cell },
    if cell < cell_count - columns { cell + columns } else { cell },
  ]
}

// The foam that's there at the end of a moment, if each cell lasts for so many whole moments.
pub spec fn outlasting(moment: Int, lifetimes: [Int]) -> List<Bool> {
  lifetimes.map(lifetime => moment < lifetime)
}

// For how many whole moments each cell stays joined to `anchor`, which lasts for all of them.
// Filling afresh for each moment would be too slow for a drag. So this is one fill that runs back
// from the end of the trip, and waits at each missing cell until it's there again.
pub fn moments_joined(lifetimes: [Int], anchor: Cell, end: Int) -> List<Int> {
  require lifetimes.size == cell_count, lifetimes[anchor] == end
  proved require every lifetime in lifetimes { 0 <= lifetime <= end }
  claim result.size == cell_count
  claim every cell, moments in result { 0 <= moments <= lifetimes[cell] }
  claim every cell in 0..cell_count {
    every moment in 0..end {
      are_joined(outlasting(moment, lifetimes), anchor, cell) == (moment < result[cell])
    }
  }

  var joined = List.filled(cell_count, 0)
  var waiting = List.filled(end + 1, List<Cell>())
  joined[anchor] = end
  waiting[end].push(anchor)
  for moments in reverse 1..end + 1 {
    invariant is_sound(lifetimes, anchor, joined, waiting)
    invariant every a in 0..cell_count {
      has_spread(lifetimes, joined, a) or (joined[a] < moments and waiting[joined[a]].has(a))
    }

    while waiting[moments].pop() is some(cell) {
      invariant is_sound(lifetimes, anchor, joined, waiting)
      invariant every a in 0..cell_count {
        has_spread(lifetimes, joined, a) or (joined[a] <= moments and waiting[joined[a]].has(a))
      }

      for done, next in neighbors(cell) {
        invariant is_sound(lifetimes, anchor, joined, waiting) and joined[cell] >= moments
        invariant every a in 0..cell_count {
          has_spread(lifetimes, joined, a)
            or (joined[a] <= moments and (a == cell or waiting[joined[a]].has(a)))
        }

        invariant every b in neighbors(cell)[..done] { joined[b] >= min(moments, lifetimes[b]) }

        reach = min(moments, lifetimes[next])
        if reach > joined[next] {
          prove every moment in 0..reach {
            are_joined(outlasting(moment, lifetimes), anchor, next)
          } by {
            joins_a_neighbor(outlasting(moment, lifetimes), anchor, cell, next)
          }

          joined[next] = reach
          waiting[reach].push(next)
        }
      }
    }
  }

  prove every moment in 0..end {
    every cell in 0..cell_count {
      if are_joined(outlasting(moment, lifetimes), anchor, cell) { moment < joined[cell] }
    }
  } by {
    prove lifts_off(outlasting(moment, lifetimes), outlasting(moment, joined))
  }

  joined
}

proof fn joins_a_neighbor(foam: [Bool], anchor: Int, a: Int, b: Int) {
  require are_joined(foam, anchor, a), 0 <= b < cell_count, foam[b], share_a_side(a, b)
  claim are_joined(foam, anchor, b)
}

// Whether each cell is joined for at least as long as it has been given, or is waiting with.
spec fn is_sound(lifetimes: [Int], anchor: Int, joined: [Int], waiting: [List<Cell>]) -> Bool {
  lifetimes.size == cell_count
    and joined.size == cell_count
    and 0 <= anchor < cell_count
    and joined[anchor] == lifetimes[anchor]
    and waiting.size == lifetimes[anchor] + 1
    and every a in 0..cell_count { 0 <= joined[a] <= lifetimes[a] }
    and every a in 0..cell_count {
      every moment in 0..joined[a] { are_joined(outlasting(moment, lifetimes), anchor, a) }
    }
    and every moments, cells in waiting {
      every a in cells { joined[a] >= moments }
    }
}

// Whether a cell's neighbors are joined for as long as it is, while they last.
spec fn has_spread(lifetimes: [Int], joined: [Int], a: Int) -> Bool {
  require lifetimes.size == cell_count, joined.size == cell_count, 0 <= a < cell_count

  every b in 0..cell_count {
    if share_a_side(a, b) { joined[b] >= min(joined[a], lifetimes[b]) }
  }
}
