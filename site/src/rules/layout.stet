// The halls that have been built, the passages that join them, and the walls that brick some up.
import ./grid { Cell, Edge, Side, cell_count, lobby }
import ./hall { Hall }

part proofs/layout

pub type Layout { pub readonly halls: Map<Cell, Hall>, pub readonly walls: Set<Edge> }
  claim @halls.has(lobby)
  // A wall stands where there would otherwise be a passage.
  claim every wall in @walls {
    wall == Edge.between(wall.first, wall.second)
      and any side: Side { has_opening(@halls, wall.first, side, wall.second) }
  }
  // No hall is cut off. Rooms that include the lobby, and have no passage out, are all the halls.
  claim every rooms: List<Cell> {
    if is_sealed(@halls, @walls, rooms) {
      every cell, _ in @halls { rooms.has(cell) }
    }
  }

spec fn is_sealed(halls: Map<Cell, Hall>, walls: Set<Edge>, rooms: [Cell]) -> Bool {
  rooms.has(lobby) and every from in rooms {
    every side: Side {
      every to: Cell {
        if has_passage(halls, walls, from, side, to) { rooms.has(to) }
      }
    }
  }
}

// There's an opening between two halls that are side by side, if either has a doorway there.
spec fn has_opening(halls: Map<Cell, Hall>, from: Cell, side: Side, to: Cell) -> Bool {
  (to.column, to.row) == (from.column + side.across, from.row + side.downward)
    and halls.get(from) is some(here)
    and halls.get(to) is some(there)
    and (here.has_doorway(side) or there.has_doorway(side.opposite))
}

// It's a passage unless it's bricked up.
spec fn has_passage(
  halls: Map<Cell, Hall>,
  walls: Set<Edge>,
  from: Cell,
  side: Side,
  to: Cell,
) -> Bool {
  has_opening(halls, from, side, to) and not walls.has(Edge.between(from, to))
}

// A layout starts as a lobby, with a doorway on each side and the stairs above.
pub fn Layout.new() -> Layout {
  var halls = Map<Cell, Hall>()
  halls[lobby] = Hall { shape: :fork, facing: :up, theme: :lobby }
  Layout { halls, walls: Set() }
}

// Where a doorway meets another hall, the builders knock through, so one doorway is enough.
fn Layout.would_join(self, hall: Hall, cell: Cell, side: Side) -> Bool {
  other = @halls.get(cell.neighbor(side) else return false) else return false
  hall.has_doorway(side) or other.has_doorway(side.opposite)
}

// The room that a passage on this side of `cell` leads to, if there's such a passage. The
// slime and the guests find their way only by this, so to them a wall is like any other.
pub fn Layout.through(self, cell: Cell, side: Side) -> Cell? {
  claim every to: Cell {
    (result == to) == has_passage(@halls, @walls, cell, side, to)
  }

  hall = try @halls.get(cell)
  to = try cell.neighbor(side)
  if @would_join(hall, cell, side) and not @walls.has(Edge.between(cell, to)) { to } else { none }
}

pub fn Layout.are_joined(self, a: Cell, b: Cell) -> Bool {
  @through(a, :up) == b
    or @through(a, :right) == b
    or @through(a, :down) == b
    or @through(a, :left) == b
}

pub proof fn passages_go_both_ways(layout: Layout, a: Cell, b: Cell, side: Side) {
  claim (layout.through(a, side) == b) == (layout.through(b, side.opposite) == a)
}

// Whoever can't get to one of the halls has been stopped at a passage.
pub proof fn halls_are_connected(layout: Layout, rooms: [Cell]) {
  require rooms.has(lobby)
  require every cell in rooms {
    every side: Side {
      if layout.through(cell, side) is some(next) { rooms.has(next) }
    }
  }

  claim every cell, _ in layout.halls { rooms.has(cell) }
}

pub fn Layout.passages(self) -> List<Edge> {
  claim every edge in result {
    @are_joined(edge.first, edge.second) and edge == Edge.between(edge.first, edge.second)
  }

  claim every cell, _ in @halls {
    every side: Side {
      if @through(cell, side) is some(other) { result.has(Edge.between(cell, other)) }
    }
  }

  var edges = List<Edge>()
  for cell, _ in @halls {
    invariant every edge in edges {
      @are_joined(edge.first, edge.second) and edge == Edge.between(edge.first, edge.second)
    }

    invariant every done, _ in @halls {
      every side in [Side.right, Side.down] {
        if not _rest.has(done) and @through(done, side) is some(other) {
          edges.has(Edge.between(done, other))
        }
      }
    }

    for side in [Side.right, Side.down] {
      if @through(cell, side) is some(other) { edges.push(Edge.between(cell, other)) }
    }
  }

  // A passage that goes up or left is one that goes down or right from its other end.
  prove every cell, _ in @halls {
    every side: Side {
      if @through(cell, side) is some(other) {
        @halls.has(other)
          and @through(other, side.opposite) == cell
          and Edge.between(cell, other) == Edge.between(other, cell)
      }
    }
  }

  edges
}

pub fn Layout.has_drain(self, cell: Cell) -> Bool { @halls.get(cell)?.has_drain else false }

pub fn Layout.can_build(self, hall: Hall, cell: Cell) -> Bool {
  not @halls.has(cell) and Side.all.any(side => @would_join(hall, cell, side))
}

// Returns false, and builds nothing, if the cell is taken or the hall would be cut off.
pub fn Layout.build(edit self, hall: Hall, cell: Cell) -> Bool {
  claim result == old @can_build(hall, cell)
  claim if result { @halls.get(cell) == hall } else { identical(self, old self) }
  claim if result {
    any side: Side { @through(cell, side) is not none }
  }

  claim every other, built in old @halls { @halls.get(other) == built }

  if not @can_build(hall, cell) { return false }
  spec before = @halls
  @halls[cell] = hall

  // The old passages are all still there, and one more leads to the new hall, with no wall in it.
  prove every rooms: List<Cell> {
    if is_sealed(@halls, @walls, rooms) { is_sealed(before, @walls, rooms) }
  }

  prove every wall in @walls { not wall.touches(cell) }
  prove any side: Side {
    cell.neighbor(side) is some(near)
      and before.has(near)
      and has_passage(@halls, @walls, near, side.opposite, cell)
  }

  true
}

pub spec fn Layout.is_passage(self, edge: Edge) -> Bool {
  @are_joined(edge.first, edge.second) and edge == Edge.between(edge.first, edge.second)
}

spec fn Layout.leads(self, from: Cell, to: Cell, avoiding: Edge?) -> Bool {
  @are_joined(from, to) and Edge.between(from, to) != avoiding
}

// Whether these rooms include the lobby, and have no way out but perhaps this one.
spec fn Layout.has_only_exit(self, rooms: [Cell], edge: Edge) -> Bool {
  rooms.has(lobby) and every from in rooms {
    every to: Cell {
      if @leads(from, to, edge) { rooms.has(to) }
    }
  }
}

// Whether some hall would be cut off from the lobby without this passage.
pub spec fn Layout.depends_on(self, edge: Edge) -> Bool {
  any rooms: List<Cell> {
    @has_only_exit(rooms, edge) and any cell, _ in @halls { not rooms.has(cell) }
  }
}

// Whether this is a passage, and every room could still be reached without it.
pub fn Layout.can_spare(self, edge: Edge) -> Bool {
  claim result == (@is_passage(edge) and not @depends_on(edge))

  if not @passages().has(edge) { return false }
  steps = @steps_from_lobby(avoiding: edge)
  prove @has_only_exit(steps.keys(), edge)
  prove every rooms: List<Cell> {
    if @has_only_exit(rooms, edge) {
      every cell, _ in steps { rooms.has(cell) }
    }
  } by {
    no_step_leaves(self, rooms, edge, steps, cell_count)
  }

  @halls.all((cell, _) => steps.has(cell))
}

// Returns false, and does nothing, if the passage can't be spared.
pub fn Layout.brick_up(edit self, edge: Edge) -> Bool {
  if not @can_spare(edge) { return false }
  @walls.add(edge)
  true
}

// Returns false if there's no wall there.
pub fn Layout.unbrick(edit self, edge: Edge) -> Bool { @walls.swap_remove(edge) }

// Whether these rooms include `start`, and have no way out but into those that are avoided.
spec fn Layout.hems_in(self, rooms: [Cell], start: Cell, avoiding: [Cell]) -> Bool {
  rooms.has(start) and every from in rooms {
    every side: Side {
      if @through(from, side) is some(to) { rooms.has(to) or avoiding.has(to) }
    }
  }
}

// Whether every way from the lobby to `other` goes through `cell`.
pub spec fn Layout.is_only_way(self, cell: Cell, other: Cell) -> Bool {
  other != cell
    and @halls.has(other)
    and any rooms: List<Cell> { @hems_in(rooms, lobby, [cell]) and not rooms.has(other) }
}

// The other halls that can only be reached through this one.
pub fn Layout.rooms_beyond(self, cell: Cell) -> List<Cell> {
  claim every other: Cell { result.has(other) == @is_only_way(cell, other) }

  reached = @rooms_from(lobby, avoiding: [cell])
  @halls.keys().filter(other => other != cell and not reached.has(other))
}

// Takes a hall away, with the walls in its openings. Returns false, and does nothing, if there's no
// hall there, or it's the lobby, or another would be cut off.
pub fn Layout.unbuild(edit self, cell: Cell) -> Bool {
  claim result
    == (cell != lobby
      and old @halls.has(cell)
      and every other: Cell { not old @is_only_way(cell, other) })
  claim result or identical(self, old self)
  claim every other: Cell {
    @halls.get(other) == if result and other == cell { none } else { old @halls.get(other) }
  }

  claim every edge: Edge {
    @walls.has(edge) == (old @walls.has(edge) and not (result and edge.touches(cell)))
  }

  if cell == lobby or not @halls.has(cell) or not @rooms_beyond(cell).is_empty() { return false }
  spec before = self
  @halls.retain((other, _) => other != cell)
  @walls.retain(wall => not wall.touches(cell))
  prove every rooms: List<Cell> {
    if is_sealed(@halls, @walls, rooms) {
      every other, _ in @halls { rooms.has(other) }
    }
  } by {
    rest_stay_joined(before, cell, @halls, @walls, rooms)
  }

  true
}

// The rooms that can be reached from `start`, whatever doors there are, without entering some.
pub fn Layout.rooms_from(self, start: Cell, avoiding: [Cell]) -> List<Cell> {
  claim terminates
  claim never panics
  claim @hems_in(result, start, avoiding)
  claim every others: List<Cell> {
    if @hems_in(others, start, avoiding) {
      every room in result { others.has(room) }
    }
  }

  var rooms: List<Cell> = [start]
  var done = 0
  while done < rooms.size {
    // No room is listed twice, and there are only so many, so the search ends.
    invariant rooms.size <= cell_count and rooms.all_distinct(room => room.number())
    invariant rooms.has(start) and every from in rooms[..done] {
      every side: Side {
        if @through(from, side) is some(to) { rooms.has(to) or avoiding.has(to) }
      }
    }

    decreases cell_count - done

    cell = rooms[done]
    for side in Side.all {
      next = @through(cell, side) else continue
      if not avoiding.has(next) and not rooms.has(next) { rooms.push(next) }
      proof pigeonhole_in_range(rooms, room => room.number(), 0, cell_count)
    }

    done += 1
  }

  rooms
}

fn Layout.rooms_beside(self, cell: Cell, avoiding: Edge?) -> List<Cell> {
  claim every to: Cell { result.has(to) == @leads(cell, to, avoiding) }

  Side.all.filter_map(side => @through(cell, side)).filter(to => Edge.between(cell, to) != avoiding)
}

// Whether each room is next to one that's a step nearer, all the way back to the lobby.
spec fn Layout.can_be_walked(self, steps: Map<Cell, Int>, avoiding: Edge?) -> Bool {
  steps.get(lobby) == 0 and every cell, count in steps {
    cell == lobby
      or (0 < count <= cell_count and any before: Cell {
        @leads(before, cell, avoiding) and steps.get(before) == count - 1
      })
  }
}

// Whether each room that this one leads to has been reached, and at most a step later.
spec fn Layout.has_spread(
  self,
  steps: Map<Cell, Int>,
  from: Cell,
  count: Int,
  avoiding: Edge?,
) -> Bool {
  every to: Cell {
    if @leads(from, to, avoiding) { steps.get(to) is some(next) and next <= count + 1 }
  }
}

// The fewest steps from the lobby to each room, whatever doors there are. A room is left out if
// the only way to it is by the passage that's avoided.
pub fn Layout.steps_from_lobby(self, avoiding: Edge? = none) -> Map<Cell, Int> {
  claim terminates
  claim never panics
  claim @can_be_walked(result, avoiding)
  claim every cell, count in result { @has_spread(result, cell, count, avoiding) }

  var steps = Map<Cell, Int>()
  steps[lobby] = 0
  var furthest: List<Cell> = [lobby]
  for distance in 1..=cell_count {
    invariant @can_be_walked(steps, avoiding)
    invariant every cell: Cell { furthest.has(cell) == (steps.get(cell) == distance - 1) }
    invariant every cell, count in steps {
      count < distance and (count == distance - 1 or @has_spread(steps, cell, count, avoiding))
    }

    // Each round finds a new room until there are none, so the rounds don't run out.
    invariant furthest.is_empty() or steps.size >= distance

    onward = furthest.flat_map(cell => @rooms_beside(cell, avoiding))
    spec before = steps
    prove every cell, count in before {
      every to: Cell {
        if count == distance - 1 and @leads(cell, to, avoiding) { onward.has(to) }
      }
    }

    prove every to in onward {
      any cell: Cell {
        @leads(cell, to, avoiding) and before.get(cell) == distance - 1
      }
    }

    furthest.clear()
    for at, cell in onward {
      invariant every room: Cell {
        steps.get(room)
          == if not before.has(room) and onward[..at].has(room) {
            some(distance)
          } else {
            before.get(room)
          }
      }

      invariant every room: Cell { furthest.has(room) == (steps.get(room) == distance) }
      invariant steps.size == before.size + furthest.size

      if steps.has(cell) { continue }
      steps[cell] = distance
      furthest.push(cell)
    }

    proof pigeonhole_in_range(steps.keys(), cell => cell.number(), 0, cell_count)
  }

  steps
}

// Whatever walls stand, there's a way to walk from the lobby to every hall.
pub proof fn every_hall_is_reached(layout: Layout) {
  claim if layout.steps_from_lobby() returns steps {
    every cell, _ in layout.halls { steps.has(cell) }
  }

  if layout.steps_from_lobby() returns steps {
    prove every cell, _ in steps {
      every side: Side {
        if layout.through(cell, side) is some(next) {
          layout.leads(cell, next, none) and steps.has(next)
        }
      }
    }

    halls_are_connected(layout, steps.keys())
  }
}
