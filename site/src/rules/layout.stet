// The halls that have been built, the passages that join them, and the walls that brick some up.
import ./grid { Cell, Edge, Side, Spot, cell_count, lobby }
import ./hall { Hall }

part proofs/layout

pub type Layout { pub readonly halls: Map<Cell, Hall>, pub readonly walls: Set<Edge> }
  claim @halls.has(lobby)
  // A wall stands where there would otherwise be a passage.
  claim every wall in @walls {
    wall == Edge.between(wall.first, wall.second)
      and any side: Side { has_opening(@halls, wall.first, side, wall.second) }
  }
  // No hall is cut off. Rooms that include the lobby, and have no passage out, are all the halls.
  claim every rooms: List<Cell> {
    if is_sealed(@halls, @walls, rooms, none) {
      every cell, _ in @halls { rooms.has(cell) }
    }
  }

// There's an opening between two halls that are side by side, if either has a doorway there.
spec fn has_opening(halls: Map<Cell, Hall>, from: Cell, side: Side, to: Cell) -> Bool {
  (to.column, to.row) == (from.column + side.across, from.row + side.downward)
    and halls.get(from) is some(here)
    and halls.get(to) is some(there)
    and (here.has_doorway(side) or there.has_doorway(side.opposite))
}

// It's a passage unless it's bricked up.
spec fn has_passage(
  halls: Map<Cell, Hall>,
  walls: Set<Edge>,
  from: Cell,
  side: Side,
  to: Cell,
) -> Bool {
  has_opening(halls, from, side, to) and not walls.has(Edge.between(from, to))
}

// Whether one step leads from a room to the next, and not through or into a spot that's avoided.
spec fn leads(
  halls: Map<Cell, Hall>,
  walls: Set<Edge>,
  from: Cell,
  to: Cell,
  avoiding: Spot?,
) -> Bool {
  (any side: Side { has_passage(halls, walls, from, side, to) })
    and avoiding != Spot.passage(Edge.between(from, to))
    and avoiding != Spot.room(to)
}

// Whether these rooms include the lobby, and have no way out but by a spot that's avoided.
spec fn is_sealed(
  halls: Map<Cell, Hall>,
  walls: Set<Edge>,
  rooms: [Cell],
  avoiding: Spot?,
) -> Bool {
  rooms.has(lobby) and every from in rooms {
    every to: Cell {
      if leads(halls, walls, from, to, avoiding) { rooms.has(to) }
    }
  }
}

// A layout starts as a lobby, with a doorway on each side and the stairs above.
pub fn Layout.new() -> Layout {
  var halls = Map<Cell, Hall>()
  halls[lobby] = Hall { shape: :fork, facing: :up, theme: :lobby }
  Layout { halls, walls: Set() }
}

// Where a doorway meets another hall, the builders knock through, so one doorway is enough.
fn Layout.would_join(self, hall: Hall, cell: Cell, side: Side) -> Bool {
  other = @halls.get(cell.neighbor(side) else return false) else return false
  hall.has_doorway(side) or other.has_doorway(side.opposite)
}

// The room that a passage on this side of `cell` leads to, if there's such a passage. The
// slime and the guests find their way only by this, so to them a wall is like any other.
pub fn Layout.through(self, cell: Cell, side: Side) -> Cell? {
  claim every to: Cell {
    (result == to) == has_passage(@halls, @walls, cell, side, to)
  }

  hall = try @halls.get(cell)
  to = try cell.neighbor(side)
  if @would_join(hall, cell, side) and not @walls.has(Edge.between(cell, to)) { to } else { none }
}

pub fn Layout.are_joined(self, a: Cell, b: Cell) -> Bool {
  @through(a, :up) == b
    or @through(a, :right) == b
    or @through(a, :down) == b
    or @through(a, :left) == b
}

pub proof fn passages_go_both_ways(layout: Layout, a: Cell, b: Cell, side: Side) {
  claim (layout.through(a, side) == b) == (layout.through(b, side.opposite) == a)
}

// Whoever can't get to one of the halls has been stopped at a passage.
pub proof fn halls_are_connected(layout: Layout, rooms: [Cell]) {
  require rooms.has(lobby)
  require every cell in rooms {
    every side: Side {
      if layout.through(cell, side) is some(next) { rooms.has(next) }
    }
  }

  claim every cell, _ in layout.halls { rooms.has(cell) }
}

// Whether there's a passage at this edge, written the one way round that `Edge.between` gives.
pub spec fn Layout.is_passage(self, edge: Edge) -> Bool {
  @are_joined(edge.first, edge.second) and edge == Edge.between(edge.first, edge.second)
}

pub fn Layout.passages(self) -> List<Edge> {
  claim every edge in result { @is_passage(edge) }
  claim every cell, _ in @halls {
    every side: Side {
      if @through(cell, side) is some(other) { result.has(Edge.between(cell, other)) }
    }
  }

  var edges = List<Edge>()
  for cell, _ in @halls {
    invariant every edge in edges { @is_passage(edge) }
    invariant every done, _ in @halls {
      every side in [Side.right, Side.down] {
        if not _rest.has(done) and @through(done, side) is some(other) {
          edges.has(Edge.between(done, other))
        }
      }
    }

    for side in [Side.right, Side.down] {
      if @through(cell, side) is some(other) { edges.push(Edge.between(cell, other)) }
    }
  }

  // A passage that goes up or left is one that goes down or right from its other end.
  prove every cell, _ in @halls {
    every side: Side {
      if @through(cell, side) is some(other) {
        @halls.has(other)
          and @through(other, side.opposite) == cell
          and Edge.between(cell, other) == Edge.between(other, cell)
      }
    }
  }

  edges
}

pub fn Layout.has_drain(self, cell: Cell) -> Bool { @halls.get(cell)?.has_drain else false }

pub fn Layout.can_build(self, hall: Hall, cell: Cell) -> Bool {
  not @halls.has(cell) and Side.all.any(side => @would_join(hall, cell, side))
}

// Returns false, and builds nothing, if the cell is taken or the hall would be cut off.
pub fn Layout.build(edit self, hall: Hall, cell: Cell) -> Bool {
  claim result == old @can_build(hall, cell)
  claim if result { @halls.get(cell) == hall } else { identical(self, old self) }
  claim if result {
    any side: Side { @through(cell, side) is not none }
  }

  claim every other, built in old @halls { @halls.get(other) == built }

  if not @can_build(hall, cell) { return false }
  spec before = @halls
  @halls[cell] = hall

  // The old passages are all still there, and one more leads to the new hall, with no wall in it.
  prove every rooms: List<Cell> {
    if is_sealed(@halls, @walls, rooms, none) { is_sealed(before, @walls, rooms, none) }
  }

  prove every wall in @walls { not wall.touches(cell) }
  prove any side: Side {
    cell.neighbor(side) is some(near)
      and before.has(near)
      and has_passage(@halls, @walls, near, side.opposite, cell)
  }

  true
}

// Whether every way from the lobby to a hall goes through this other room, or this passage.
pub spec fn Layout.is_only_way(self, spot: Spot, room: Cell) -> Bool {
  spot != :room(room) and @halls.has(room) and any rooms: List<Cell> {
    is_sealed(@halls, @walls, rooms, spot) and not rooms.has(room)
  }
}

// Whether some hall would be cut off from the lobby without this room or passage.
pub spec fn Layout.depends_on(self, spot: Spot) -> Bool {
  any room: Cell { @is_only_way(spot, room) }
}

// The halls that can only be reached through this room or passage.
pub fn Layout.rooms_beyond(self, spot: Spot) -> List<Cell> {
  claim every room: Cell { result.has(room) == @is_only_way(spot, room) }

  steps = @steps_from_lobby(avoiding: spot)
  prove is_sealed(@halls, @walls, steps.keys(), spot)
  prove every rooms: List<Cell> {
    if is_sealed(@halls, @walls, rooms, spot) {
      every cell, _ in steps { rooms.has(cell) }
    }
  } by {
    no_step_leaves(self, rooms, spot, steps, cell_count)
  }

  @halls.keys().filter(room => not steps.has(room) and spot != :room(room))
}

// Whether this is a passage, and every room could still be reached without it.
pub fn Layout.can_spare(self, edge: Edge) -> Bool {
  claim result == (@is_passage(edge) and not @depends_on(:passage(edge)))

  @passages().has(edge) and @rooms_beyond(:passage(edge)).is_empty()
}

// Returns false, and does nothing, if the passage can't be spared.
pub fn Layout.put_up_wall(edit self, edge: Edge) -> Bool {
  if not @can_spare(edge) { return false }
  @walls.add(edge)
  true
}

// Returns false if there's no wall there.
pub fn Layout.lift_wall(edit self, edge: Edge) -> Bool { @walls.swap_remove(edge) }

// Takes a hall away, with the walls in its openings. Returns false, and does nothing, if there's no
// hall there, or it's the lobby, or another would be cut off.
pub fn Layout.lift_hall(edit self, cell: Cell) -> Bool {
  claim result == (cell != lobby and old @halls.has(cell) and not old @depends_on(:room(cell)))
  claim result or identical(self, old self)
  claim every other: Cell {
    @halls.get(other) == if result and other == cell { none } else { old @halls.get(other) }
  }

  claim every edge: Edge {
    @walls.has(edge) == (old @walls.has(edge) and not (result and edge.touches(cell)))
  }

  if cell == lobby or not @halls.has(cell) { return false }
  if not @rooms_beyond(:room(cell)).is_empty() { return false }
  spec before = self
  @halls.retain((other, _) => other != cell)
  @walls.retain(wall => not wall.touches(cell))
  prove every rooms: List<Cell> {
    if is_sealed(@halls, @walls, rooms, none) {
      every other, _ in @halls { rooms.has(other) }
    }
  } by {
    rest_stay_joined(before, cell, @halls, @walls, rooms)
  }

  true
}

// Whether each room is next to one that's a step nearer, all the way back to the lobby.
spec fn Layout.can_be_walked(self, steps: Map<Cell, Int>, avoiding: Spot?) -> Bool {
  steps.get(lobby) == 0 and every cell, count in steps {
    cell == lobby
      or (0 < count <= cell_count and any before: Cell {
        leads(@halls, @walls, before, cell, avoiding) and steps.get(before) == count - 1
      })
  }
}

// Whether each room that this one leads to has been reached, and at most a step later.
spec fn Layout.has_spread(
  self,
  steps: Map<Cell, Int>,
  from: Cell,
  count: Int,
  avoiding: Spot?,
) -> Bool {
  every to: Cell {
    if leads(@halls, @walls, from, to, avoiding) {
      steps.get(to) is some(next) and next <= count + 1
    }
  }
}

fn is_avoided(from: Cell, to: Cell, avoiding: Spot?) -> Bool {
  match avoiding {
    some(:room(room)) => to == room
    some(:passage(edge)) => Edge.between(from, to) == edge
    none => false
  }
}

// The rooms that this one leads to, and that haven't been reached yet.
fn Layout.new_rooms_beside(self, from: Cell, steps: Map<Cell, Int>, avoiding: Spot?) -> List<Cell> {
  claim result.all_distinct(room => room.number())
  claim every to: Cell {
    result.has(to) == (leads(@halls, @walls, from, to, avoiding) and not steps.has(to))
  }

  var rooms = List<Cell>()
  for side in Side.all {
    to = from.neighbor(side) else continue
    if not steps.has(to) and @through(from, side) == to and not is_avoided(from, to, avoiding) {
      rooms.push(to)
    }
  }

  rooms
}

// The fewest steps from the lobby to each room, whatever doors there are. A room is left out if
// it's the spot that's avoided, or the only way to it is by that spot. The lobby never is.
pub fn Layout.steps_from_lobby(self, avoiding: Spot? = none) -> Map<Cell, Int> {
  claim terminates
  claim never panics
  claim @can_be_walked(result, avoiding)
  claim every cell, count in result { @has_spread(result, cell, count, avoiding) }

  var steps = Map<Cell, Int>()
  steps[lobby] = 0
  var found: List<Cell> = [lobby]
  var done = 0
  while done < found.size {
    // No room is found twice, and there are only so many, so the search ends.
    invariant found.size <= cell_count and found.all_distinct(room => room.number())
    invariant every room: Cell { steps.has(room) == found.has(room) }
    invariant @can_be_walked(steps, avoiding)

    // The rooms are found nearest first, so the first way to each is a shortest one.
    invariant every j in 0..found.size {
      steps[found[j]] <= j and every i in 0..j { steps[found[i]] <= steps[found[j]] }
    }

    invariant done == found.size or every _, count in steps { count <= steps[found[done]] + 1 }
    invariant every i in 0..done { @has_spread(steps, found[i], steps[found[i]], avoiding) }
    decreases cell_count - done

    from = found[done]
    count = steps[from] + 1
    onward = @new_rooms_beside(from, steps, avoiding)
    spec before = steps
    for at, to in onward {
      invariant every room: Cell {
        steps.get(room) == if onward[..at].has(room) { some(count) } else { before.get(room) }
      }

      steps[to] = count
    }

    found.extend(onward)
    proof pigeonhole_in_range(found, room => room.number(), 0, cell_count)
    done += 1
  }

  steps
}

// Whatever walls stand, there's a way to walk from the lobby to every hall.
pub proof fn every_hall_is_reached(layout: Layout) {
  claim if layout.steps_from_lobby() returns steps {
    every cell, _ in layout.halls { steps.has(cell) }
  }

  if layout.steps_from_lobby() returns steps {
    prove every cell, _ in steps {
      every side: Side {
        if layout.through(cell, side) is some(next) {
          leads(layout.halls, layout.walls, cell, next, none) and steps.has(next)
        }
      }
    }

    halls_are_connected(layout, steps.keys())
  }
}
