// The dungeon as the landlord leaves it at dusk: its layout, and the doors, keys and chests in it.
import ./grid { Cell, Edge, lobby }
import ./hall { Hall }
import ./keys { Emblem, Keys }
import ./layout { Layout }

pub type Dungeon {
  pub readonly layout: Layout,
  pub readonly doors: Map<Emblem, Edge>,
  pub readonly keys: Keys,
  pub readonly chests: List<Cell>,
}
  // A door hangs in a passage, and a passage never has two.
  claim every _, edge in @doors { @layout.is_passage(edge) }
  claim every a, edge in @doors {
    every b, other in @doors { a == b or edge != other }
  }
  // A door and a wall never share a place.
  claim every _, edge in @doors { not @layout.walls.has(edge) }
  // A key is either in one of the halls or still with the landlord.
  claim every emblem: Emblem {
    match @keys.place(emblem) {
      :floor(cell) => is_plain_room(@layout, cell)
      :slime => false
      :pocket(holder) => holder == :landlord
    }
  }
  // A room holds one drain, key or chest.
  claim every cell in @chests { is_plain_room(@layout, cell) }
  claim @chests.all_distinct(cell => cell)
  claim every a: Emblem {
    if @keys.place(a) is :floor(cell) {
      not @chests.has(cell) and every b: Emblem { a == b or @keys.place(b) != :floor(cell) }
    }
  }

spec fn is_plain_room(layout: Layout, cell: Cell) -> Bool {
  cell != lobby and layout.halls.get(cell) is some(hall) and not hall.has_drain
}

pub fn Dungeon.new(layout: Layout) -> Dungeon {
  Dungeon { layout, doors: Map(), keys: Keys(), chests: [] }
}

pub fn Dungeon.door_on(self, edge: Edge) -> Emblem? {
  claim every emblem: Emblem { (result == emblem) == (@doors.get(emblem) == edge) }

  Emblem.all.first_where(emblem => @doors.get(emblem) == edge)
}

// A room holds one thing. So a key can't be left on a drain, and only the slime can take it there.
pub fn Dungeon.has_space(self, cell: Cell) -> Bool {
  @layout.halls.has(cell)
    and cell != lobby
    and not @layout.has_drain(cell)
    and not @chests.has(cell)
    and @keys.at(:floor(cell)).is_empty()
}

pub fn Dungeon.can_take_door(self, edge: Edge) -> Bool {
  @layout.passages().has(edge) and @door_on(edge) is none
}

pub fn Dungeon.can_take_wall(self, edge: Edge) -> Bool {
  @door_on(edge) is none and @layout.can_spare(edge)
}

// Each of these changes returns false, and does nothing, if it isn't allowed.

pub fn Dungeon.build(edit self, hall: Hall, cell: Cell) -> Bool { @layout.build(hall, cell) }

pub fn Dungeon.hang_door(edit self, emblem: Emblem, edge: Edge) -> Bool {
  if @doors.has(emblem) or not @can_take_door(edge) { return false }
  @doors[emblem] = edge
  true
}

pub fn Dungeon.put_up_wall(edit self, edge: Edge) -> Bool {
  @door_on(edge) is none and @layout.put_up_wall(edge)
}

pub fn Dungeon.leave_key(edit self, emblem: Emblem, cell: Cell) -> Bool {
  if @keys.place(emblem) != :pocket(:landlord) or not @has_space(cell) { return false }
  @keys.put(emblem, :floor(cell))
  true
}

pub fn Dungeon.leave_chest(edit self, cell: Cell) -> Bool {
  if not @has_space(cell) { return false }
  @chests.push(cell)
  true
}

// Its doors, and any key or chest that's in it, have nowhere to be without it, so they go too.
pub fn Dungeon.lift_hall(edit self, cell: Cell) -> Bool {
  claim every emblem: Emblem {
    @doors.get(emblem) == match old @doors.get(emblem) {
      some(edge) if result and edge.touches(cell) => none
      else => old @doors.get(emblem)
    }
  }

  claim every room: Cell {
    @chests.has(room) == (old @chests.has(room) and not (result and room == cell))
  }

  if not @layout.lift_hall(cell) { return false }
  @doors.retain((_, edge) => not edge.touches(cell))
  @keys = @keys.moved(:floor(cell), :pocket(:landlord))
  @chests.retain(other => other != cell)
  true
}

pub fn Dungeon.lift_door(edit self, emblem: Emblem) -> Bool {
  @doors.swap_remove(emblem) is not none
}

pub fn Dungeon.lift_wall(edit self, edge: Edge) -> Bool { @layout.lift_wall(edge) }

pub fn Dungeon.lift_key(edit self, emblem: Emblem) -> Bool {
  if @keys.place(emblem) is not :floor(_) { return false }
  @keys.put(emblem, :pocket(:landlord))
  true
}

pub fn Dungeon.lift_chest(edit self, cell: Cell) -> Bool {
  position = @chests.find(cell) else return false
  _ = @chests.remove(position)
  true
}
