// Why a wall that's allowed cuts no room off.
part of layout

// By induction on the steps, each room that was reached is among those that have no other way out.
proof fn no_step_leaves(
  layout: Layout,
  rooms: [Cell],
  edge: Edge,
  steps: Map<Cell, Int>,
  most: Int,
) {
  require layout.can_be_walked(steps, edge)
  claim if layout.has_only_exit(rooms, edge) {
    every cell, count in steps {
      if count <= most { rooms.has(cell) }
    }
  }

  decreases max(most, 0)

  if most > 0 { no_step_leaves(layout, rooms, edge, steps, most - 1) }
}
