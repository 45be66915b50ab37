// The halls that have been built, and the passages that join them.
import ./grid { Cell, Edge, Side, cell_count, lobby }
import ./hall { Hall }

pub type Layout { pub readonly halls: Map<Cell, Hall> }
  claim @halls.has(lobby)

// A layout starts as a lobby, with a doorway on each side and the stairs above.
pub fn Layout.new() -> Layout {
  var halls = Map<Cell, Hall>()
  halls[lobby] = Hall { shape: :fork, facing: :up, theme: :lobby }
  Layout { halls }
}

// Where a doorway meets another hall, the builders knock through, so one doorway is enough.
fn Layout.would_join(self, hall: Hall, cell: Cell, side: Side) -> Bool {
  other = @halls.get(cell.neighbor(side) else return false) else return false
  hall.has_doorway(side) or other.has_doorway(side.opposite)
}

// The room that a passage on this side of `cell` leads to, if there's such a passage.
pub fn Layout.through(self, cell: Cell, side: Side) -> Cell? {
  hall = try @halls.get(cell)
  if @would_join(hall, cell, side) { cell.neighbor(side) } else { none }
}

pub fn Layout.are_joined(self, a: Cell, b: Cell) -> Bool {
  @through(a, :up) == b
    or @through(a, :right) == b
    or @through(a, :down) == b
    or @through(a, :left) == b
}

pub proof fn passages_go_both_ways(layout: Layout, a: Cell, b: Cell, side: Side) {
  claim (layout.through(a, side) == b) == (layout.through(b, side.opposite) == a)
}

pub fn Layout.passages(self) -> List<Edge> {
  var edges = List<Edge>()
  for cell, _ in @halls {
    for side in [Side.right, Side.down] {
      if @through(cell, side) is some(other) { edges.push(Edge.between(cell, other)) }
    }
  }

  edges
}

pub fn Layout.has_drain(self, cell: Cell) -> Bool { @halls.get(cell)?.has_drain else false }

pub fn Layout.can_build(self, hall: Hall, cell: Cell) -> Bool {
  not @halls.has(cell) and Side.all.any(side => @would_join(hall, cell, side))
}

// Returns false, and builds nothing, if the cell is taken or the hall would be cut off.
pub fn Layout.build(edit self, hall: Hall, cell: Cell) -> Bool {
  claim result == old @can_build(hall, cell)
  claim if result { @halls.get(cell) == hall } else { identical(self, old self) }
  claim if result {
    any side: Side { @through(cell, side) is not none }
  }

  claim every other, built in old @halls { @halls.get(other) == built }

  if not @can_build(hall, cell) { return false }
  @halls[cell] = hall
  true
}

// The rooms that can be reached from `start`, whatever doors there are, without entering some.
pub fn Layout.rooms_from(self, start: Cell, avoiding: [Cell]) -> List<Cell> {
  claim terminates
  claim never panics

  var rooms: List<Cell> = [start]
  var done = 0
  while done < rooms.size {
    invariant rooms.size <= cell_count and rooms.all_distinct(room => room.number())
    decreases cell_count - done

    cell = rooms[done]
    for side in Side.all {
      invariant rooms.size <= cell_count and rooms.all_distinct(room => room.number())

      next = @through(cell, side) else continue
      if not avoiding.has(next) and not rooms.has(next) { rooms.push(next) }
      proof pigeonhole_in_range(rooms, room => room.number(), 0, cell_count)
    }

    done += 1
  }

  rooms
}
