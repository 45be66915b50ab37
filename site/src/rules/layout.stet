// The halls that have been built, the passages that join them, and the walls that brick some up.
import ./grid { Cell, Edge, Side, cell_count, lobby }
import ./hall { Hall }

pub type Layout { pub readonly halls: Map<Cell, Hall>, pub readonly walls: Set<Edge> }
  claim @halls.has(lobby)
  // A wall stands where there would otherwise be a passage.
  claim every wall in @walls {
    wall == Edge.between(wall.first, wall.second)
      and any side: Side { has_opening(@halls, wall.first, side, wall.second) }
  }
  // No hall is cut off. Rooms that include the lobby, and have no passage out, are all the halls.
  claim every rooms: List<Cell> {
    if is_sealed(@halls, @walls, rooms) {
      every cell, _ in @halls { rooms.has(cell) }
    }
  }

spec fn is_sealed(halls: Map<Cell, Hall>, walls: Set<Edge>, rooms: [Cell]) -> Bool {
  rooms.has(lobby) and every from in rooms {
    every side: Side {
      every to: Cell {
        if has_passage(halls, walls, from, side, to) { rooms.has(to) }
      }
    }
  }
}

// There's an opening between two halls that are side by side, if either has a doorway there.
spec fn has_opening(halls: Map<Cell, Hall>, from: Cell, side: Side, to: Cell) -> Bool {
  (to.column, to.row) == (from.column + side.across, from.row + side.downward)
    and halls.get(from) is some(here)
    and halls.get(to) is some(there)
    and (here.has_doorway(side) or there.has_doorway(side.opposite))
}

// It's a passage unless it's bricked up.
spec fn has_passage(
  halls: Map<Cell, Hall>,
  walls: Set<Edge>,
  from: Cell,
  side: Side,
  to: Cell,
) -> Bool {
  has_opening(halls, from, side, to) and not walls.has(Edge.between(from, to))
}

// A layout starts as a lobby, with a doorway on each side and the stairs above.
pub fn Layout.new() -> Layout {
  var halls = Map<Cell, Hall>()
  halls[lobby] = Hall { shape: :fork, facing: :up, theme: :lobby }
  Layout { halls, walls: Set() }
}

// Where a doorway meets another hall, the builders knock through, so one doorway is enough.
fn Layout.would_join(self, hall: Hall, cell: Cell, side: Side) -> Bool {
  other = @halls.get(cell.neighbor(side) else return false) else return false
  hall.has_doorway(side) or other.has_doorway(side.opposite)
}

// The room that a passage on this side of `cell` leads to, if there's such a passage. The
// slime and the guests find their way only by this, so to them a wall is like any other.
pub fn Layout.through(self, cell: Cell, side: Side) -> Cell? {
  claim every to: Cell {
    (result == to) == has_passage(@halls, @walls, cell, side, to)
  }

  hall = try @halls.get(cell)
  to = try cell.neighbor(side)
  if @would_join(hall, cell, side) and not @walls.has(Edge.between(cell, to)) { to } else { none }
}

pub fn Layout.are_joined(self, a: Cell, b: Cell) -> Bool {
  @through(a, :up) == b
    or @through(a, :right) == b
    or @through(a, :down) == b
    or @through(a, :left) == b
}

pub proof fn passages_go_both_ways(layout: Layout, a: Cell, b: Cell, side: Side) {
  claim (layout.through(a, side) == b) == (layout.through(b, side.opposite) == a)
}

// Whoever can't get to one of the halls has been stopped at a passage.
pub proof fn halls_are_connected(layout: Layout, rooms: [Cell]) {
  require rooms.has(lobby)
  require every cell in rooms {
    every side: Side {
      if layout.through(cell, side) is some(next) { rooms.has(next) }
    }
  }

  claim every cell, _ in layout.halls { rooms.has(cell) }
}

pub fn Layout.passages(self) -> List<Edge> {
  claim every edge in result {
    @are_joined(edge.first, edge.second) and edge == Edge.between(edge.first, edge.second)
  }

  claim every cell, _ in @halls {
    every side: Side {
      if @through(cell, side) is some(other) { result.has(Edge.between(cell, other)) }
    }
  }

  var edges = List<Edge>()
  for cell, _ in @halls {
    invariant every edge in edges {
      @are_joined(edge.first, edge.second) and edge == Edge.between(edge.first, edge.second)
    }

    invariant every done, _ in @halls {
      every side in [Side.right, Side.down] {
        if not _rest.has(done) and @through(done, side) is some(other) {
          edges.has(Edge.between(done, other))
        }
      }
    }

    for side in [Side.right, Side.down] {
      if @through(cell, side) is some(other) { edges.push(Edge.between(cell, other)) }
    }
  }

  // A passage that goes up or left is one that goes down or right from its other end.
  prove every cell, _ in @halls {
    every side: Side {
      if @through(cell, side) is some(other) {
        @halls.has(other)
          and @through(other, side.opposite) == cell
          and Edge.between(cell, other) == Edge.between(other, cell)
      }
    }
  }

  edges
}

pub fn Layout.has_drain(self, cell: Cell) -> Bool { @halls.get(cell)?.has_drain else false }

pub fn Layout.can_build(self, hall: Hall, cell: Cell) -> Bool {
  not @halls.has(cell) and Side.all.any(side => @would_join(hall, cell, side))
}

// Returns false, and builds nothing, if the cell is taken or the hall would be cut off.
pub fn Layout.build(edit self, hall: Hall, cell: Cell) -> Bool {
  claim result == old @can_build(hall, cell)
  claim if result { @halls.get(cell) == hall } else { identical(self, old self) }
  claim if result {
    any side: Side { @through(cell, side) is not none }
  }

  claim every other, built in old @halls { @halls.get(other) == built }

  if not @can_build(hall, cell) { return false }
  @halls[cell] = hall
  true
}

// Whether this is a passage, and every room could still be reached without it.
pub fn Layout.can_spare(self, edge: Edge) -> Bool {
  if not @passages().has(edge) { return false }
  steps = @steps_from_lobby(avoiding: edge)
  @halls.all((cell, _) => steps.has(cell))
}

// Returns false, and does nothing, if the passage can't be spared.
pub fn Layout.brick_up(edit self, edge: Edge) -> Bool {
  if not @can_spare(edge) { return false }
  @walls.add(edge)
  true
}

// Returns false if there's no wall there.
pub fn Layout.unbrick(edit self, edge: Edge) -> Bool { @walls.swap_remove(edge) }

// The rooms that can be reached from `start`, whatever doors there are, without entering some.
pub fn Layout.rooms_from(self, start: Cell, avoiding: [Cell]) -> List<Cell> {
  claim terminates
  claim never panics

  var rooms: List<Cell> = [start]
  var done = 0
  while done < rooms.size {
    invariant rooms.size <= cell_count and rooms.all_distinct(room => room.number())
    decreases cell_count - done

    cell = rooms[done]
    for side in Side.all {
      next = @through(cell, side) else continue
      if not avoiding.has(next) and not rooms.has(next) { rooms.push(next) }
      proof pigeonhole_in_range(rooms, room => room.number(), 0, cell_count)
    }

    done += 1
  }

  rooms
}

fn Layout.rooms_beside(self, cell: Cell, avoiding: Edge?) -> List<Cell> {
  Side.all.filter_map(side => @through(cell, side)).filter(to => Edge.between(cell, to) != avoiding)
}

// The fewest steps from the lobby to each room, whatever doors there are. A room is left out if
// the only way to it is by the passage that's avoided.
pub fn Layout.steps_from_lobby(self, avoiding: Edge? = none) -> Map<Cell, Int> {
  var steps = Map<Cell, Int>()
  steps[lobby] = 0
  var furthest: List<Cell> = [lobby]
  for distance in 1..=cell_count {
    onward = furthest.flat_map(cell => @rooms_beside(cell, avoiding))
    furthest.clear()
    for cell in onward {
      if steps.has(cell) { continue }
      steps[cell] = distance
      furthest.push(cell)
    }
  }

  steps
}
