import ./route { floor_height, floor_width }

// The hallways, written out from the floor's side and not from the walls'.
fn is_hallway(corridor: Corridor, x: Int, y: Int) -> Bool {
  match corridor {
    :corner => (x < 530 and 50 < y < 150) or (430 < x < 530 and y > 50)
    :squeeze => (x < 530 and 50 < y < 150) or (460 < x < 530 and y > 50)
    :dogleg =>
      (x < 370 and 50 < y < 150) or (270 < x < 370 and 50 < y < 430) or (x > 270 and 330 < y < 430)
    :landing => x < 530 and 120 < y < 360 and (x > 430 or y < 220 or y > 260)
  }
}

// Half of the block's diagonal, rounded up so that no sample falls on an edge.
const reach = 185

test "all that the block can reach is wall, apart from the hallways" {
  corridor = each(Corridor.all)
  walls = corridor.walls()
  for x in -reach..=floor_width + reach by 10 {
    for y in -reach..=floor_height + reach by 10 {
      is_wall = walls.any(
        it => it.left < x * units_per_cm < it.right and it.top < y * units_per_cm < it.bottom
      )
      expect is_wall != is_hallway(corridor, x, y)
    }
  }
}

// The hallways' edges are on the 10 cm grid, so this pins down what the samples above can't.
test "every wall's edges are on the 10 cm grid" {
  for it in each(Corridor.all).walls() {
    expect [it.left, it.top, it.right, it.bottom].all(edge => edge % (10 * units_per_cm) == 0)
  }
}
