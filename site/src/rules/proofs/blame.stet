// Why a door is found whenever a hall is missed, and is never one that's only waiting for another.
part of blame

proof fn everywhere_is_every_hall(walk: Walk) {
  claim has_been_everywhere(walk) == has_entered_every_hall(walk)

  if has_been_everywhere(walk) {
    spec rooms = walk.chart.rooms.keys()
    prove every cell: Cell { rooms.has(cell) == walk.chart.has_entered(cell) }
    halls_are_connected(walk.dungeon.layout, rooms)
  }
}

// Once the guests have a door's key, it's as good as taken away.
proof fn holding_up_carries_on(walk: Walk, first: Emblem, second: Emblem) {
  require holds_up(walk, first, second)
  claim every third: Emblem {
    if holds_up(walk, second, third) { holds_up(walk, first, third) }
  }

  prove every rooms: List<Cell> {
    if is_dead_end(walk, rooms, first) { is_dead_end(walk, rooms, second) }
  }
}

// The other door holds up this one, and all that this one does.
proof fn waiting_door_holds_up_fewer(walk: Walk, doors: [Emblem], door: Emblem, other: Emblem) {
  claim if doors.has(door) and is_only_waiting(walk, door, other) {
    number_held_up(walk, doors, door) < number_held_up(walk, doors, other)
  }

  if holds_up(walk, other, door) { holding_up_carries_on(walk, other, door) }
}
