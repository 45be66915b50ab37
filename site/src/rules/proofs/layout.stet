// Why no room is cut off by a wall that's allowed, or by a hall that's picked up.
part of layout

// By induction on the steps, each room that was reached is among those that have no other way out.
proof fn no_step_leaves(
  layout: Layout,
  rooms: [Cell],
  spot: Spot,
  steps: Map<Cell, Int>,
  most: Int,
) {
  require layout.can_be_walked(steps, spot)
  claim if is_sealed(layout.halls, layout.walls, rooms, spot) {
    every cell, count in steps {
      if count <= most { rooms.has(cell) }
    }
  }

  decreases max(most, 0)

  if most > 0 { no_step_leaves(layout, rooms, spot, steps, most - 1) }
}

// Rooms that have no way out once a hall has gone had none before, except into that hall.
proof fn rest_stay_joined(
  before: Layout,
  gone: Cell,
  halls: Map<Cell, Hall>,
  walls: Set<Edge>,
  rooms: [Cell],
) {
  require gone != lobby and not before.depends_on(:room(gone))
  require every cell: Cell {
    halls.get(cell) == if cell == gone { none } else { before.halls.get(cell) }
  }

  require every edge in walls { before.walls.has(edge) }
  claim if is_sealed(halls, walls, rooms, none) {
    every other, _ in halls { rooms.has(other) }
  }

  if is_sealed(halls, walls, rooms, none) {
    spec rest = rooms.filter(room => room != gone)
    prove every from in rest {
      every side: Side {
        if before.through(from, side) is some(to) and to != gone {
          has_passage(halls, walls, from, side, to)
        }
      }
    }

    prove is_sealed(before.halls, before.walls, rest, Spot.room(gone))
  }
}
