import ./route { max_x, max_y }
import ./widths { first_widths }

// The hallways, written out from the floor's side and not from the walls'.
fn is_hallway(corridor: Corridor, x: Int, y: Int) -> Bool {
  match corridor {
    :corner => (x < 530 and 50 < y < 150) or (430 < x < 530 and y > 50)
    :squeeze => (x < 530 and 50 < y < 150) or (460 < x < 530 and y > 50)
    :dogleg =>
      (x < 370 and 50 < y < 150) or (270 < x < 370 and 50 < y < 430) or (x > 270 and 330 < y < 430)
    :landing => x < 530 and 120 < y < 360 and (x > 430 or y < 220 or y > 260)
    :hallway(widths) => {
      (from_top, from_side) = (y - 50, 530 - x)
      is_past_door = from_top > widths.first_hall + 10
      from_top > 0
        and from_side > 0
        and (from_top < widths.first_hall
          or from_side < if is_past_door { widths.last_hall } else { widths.door })
    }
  }
}

// Half of the block's diagonal, rounded up so that no sample falls on an edge.
const reach = 185

fn expect_wall_or_hallway(corridor: Corridor, walls: [Wall], x: Int, y: Int) {
  is_wall =
    walls.any(it => it.left < x * units_per_cm < it.right and it.top < y * units_per_cm < it.bottom)
  expect is_wall != is_hallway(corridor, x, y)
}

test "all that the block can reach is wall, apart from the hallways" {
  corridor = each(Level.all).corridor(first_widths)
  walls = corridor.walls()
  for x in -reach..=max_x + reach by 10 {
    for y in -reach..=max_y + reach by 10 { expect_wall_or_hallway(corridor, walls, x, y) }
  }
}

test "Your Hallway's walls are where its widths put them, to the cell" (widths: Widths) {
  set_time_limit(120s)
  corridor = Corridor.hallway(widths)
  walls = corridor.walls()
  for x in 375..535 by 2 {
    for y in 45..215 by 2 { expect_wall_or_hallway(corridor, walls, x, y) }
  }
}

// The hallways' edges are on the 10 cm grid, so this pins down what the samples above can't.
test "every wall's edges are on the 10 cm grid" {
  for it in each(fixed_corridors).walls() {
    expect [it.left, it.top, it.right, it.bottom].all(edge => edge % (10 * units_per_cm) == 0)
  }
}
