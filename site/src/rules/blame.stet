// Which door and key to name when a visit gets stuck.
import ./grid { Cell, Edge, Side, cell_count }
import ./keys { Emblem, Place }
import ./layout { halls_are_connected }
import ./walk { Walk, has_entered_every_hall, has_tried_everything }

part proofs/blame

// A locked door that kept the party in `near` from getting to `far`, and where its key was.
pub data Snag { emblem: Emblem, near: Cell, far: Cell, key: Place }

// The door really stands between a room that they reached and one that they didn't, and its key
// really is where the snag says, which is somewhere that they couldn't get it.
pub spec fn is_to_blame(walk: Walk, snag: Snag) -> Bool {
  walk.dungeon.doors.get(snag.emblem) == Edge.between(snag.near, snag.far)
    and walk.dungeon.layout.are_joined(snag.near, snag.far)
    and walk.chart.has_entered(snag.near)
    and not walk.chart.has_entered(snag.far)
    and walk.latest().keys.place(snag.emblem) == snag.key
    and match snag.key {
      :floor(cell) => not walk.chart.has_entered(cell)
      :slime => true
      :pocket(holder) => holder == :landlord
    }
}

// Of the doors that stopped the guests, the one to name. It's none if they got into every hall.
pub fn snag_to_blame(walk: Walk) -> Snag? {
  proved require has_tried_everything(walk)
  claim (result is none) == has_entered_every_hall(walk)
  claim if result is some(snag) { is_to_blame(walk, snag) }
  claim if result is some(snag) {
    every other: Snag {
      if is_to_blame(walk, other) { not is_only_waiting(walk, snag.emblem, other.emblem) }
    }
  }

  proof everywhere_is_every_hall(walk)
  worst_of(snags(walk), walk)
}

// Whether they've been in every room that's one passage away from a room that they've been in.
spec fn has_been_everywhere(walk: Walk) -> Bool {
  every cell, _ in walk.chart.rooms {
    every side: Side {
      if walk.dungeon.layout.through(cell, side) is some(next) { walk.chart.has_entered(next) }
    }
  }
}

// Each door that stopped them, by the room that they came to first and then clockwise from up.
fn snags(walk: Walk) -> List<Snag> {
  proved require has_tried_everything(walk)
  claim result.is_empty() == has_been_everywhere(walk)
  claim every snag: Snag { result.has(snag) == is_to_blame(walk, snag) }

  var found = List<Snag>()
  for near, _ in walk.chart.rooms {
    invariant every snag in found { is_to_blame(walk, snag) }
    invariant every cell, _ in walk.chart.rooms {
      every side: Side {
        if not _rest.has(cell) and snag_at(walk, cell, side) is some(snag) { found.has(snag) }
      }
    }

    found.append(Side.all.filter_map(side => snag_at(walk, near, side)))
  }

  prove every snag: Snag {
    if is_to_blame(walk, snag) {
      walk.chart.rooms.has(snag.near) and any side: Side { snag_at(walk, snag.near, side) == snag }
    }
  }

  found
}

fn snag_at(walk: Walk, near: Cell, side: Side) -> Snag? {
  far = try walk.dungeon.layout.through(near, side)
  if walk.chart.has_entered(far) { return none }
  emblem = try walk.dungeon.door_on(Edge.between(near, far))
  Snag { emblem, near, far, key: walk.latest().keys.place(emblem) }
}

// Whether the guests would have a key, once they'd been in these rooms too.
fn would_have_key(walk: Walk, rooms: [Cell], emblem: Emblem) -> Bool {
  keys = walk.latest().keys
  keys.guests_have(emblem) or (keys.place(emblem) is :floor(cell) and rooms.has(cell))
}

fn would_pass(walk: Walk, rooms: [Cell], passage: Edge, without: Emblem) -> Bool {
  door = walk.dungeon.door_on(passage) else return true
  door == without or would_have_key(walk, rooms, door)
}

// Whether these rooms include those that the guests were in, and they could get no further.
spec fn is_dead_end(walk: Walk, rooms: [Cell], without: Emblem) -> Bool {
  (every cell, _ in walk.chart.rooms { rooms.has(cell) }) and every from in rooms {
    every side: Side {
      if walk.dungeon.layout.through(from, side) is some(to) and not rooms.has(to) {
        not would_pass(walk, rooms, Edge.between(from, to), without)
      }
    }
  }
}

// One door holds up another if, with just that one taken away, the guests would find the other's
// key before they came to a dead end.
spec fn holds_up(walk: Walk, door: Emblem, other: Emblem) -> Bool {
  every rooms: List<Cell> {
    if is_dead_end(walk, rooms, door) { would_have_key(walk, rooms, other) }
  }
}

spec fn number_held_up(walk: Walk, doors: [Emblem], door: Emblem) -> Int {
  Emblem.all.count(other => other != door and doors.has(other) and holds_up(walk, door, other))
}

// A door is only waiting for another that holds it up, unless it holds that one up too.
pub spec fn is_only_waiting(walk: Walk, door: Emblem, other: Emblem) -> Bool {
  holds_up(walk, other, door) and not holds_up(walk, door, other)
}

// The blame goes to the door that holds up most of the others, and in a tie to the first.
fn worst_of(snags: [Snag], walk: Walk) -> Snag? {
  claim (result is none) == snags.is_empty()
  claim if result is some(snag) { snags.has(snag) }
  claim if result is some(snag) {
    stoppers = snags.map(other => other.emblem)
    every other in snags {
      number_held_up(walk, stoppers, other.emblem) <= number_held_up(walk, stoppers, snag.emblem)
        and not is_only_waiting(walk, snag.emblem, other.emblem)
    }
  }

  doors = snags.map(snag => snag.emblem)
  prove every door in doors {
    every other in doors {
      if is_only_waiting(walk, door, other) {
        number_held_up(walk, doors, door) < number_held_up(walk, doors, other)
      }
    }
  } by {
    waiting_door_holds_up_fewer(walk, doors, door, other)
  }

  snags.max_by(snag => count_held_up(walk, doors, snag.emblem))
}

fn count_held_up(walk: Walk, doors: [Emblem], door: Emblem) -> Int {
  claim result == number_held_up(walk, doors, door)

  rooms = rooms_in_reach(walk, without: door)
  Emblem.all.count(
    other => other != door and doors.has(other) and would_have_key(walk, rooms, other)
  )
}

// The rooms that the guests would get into if one door were taken away.
fn rooms_in_reach(walk: Walk, without: Emblem) -> List<Cell> {
  claim terminates
  claim never panics
  claim is_dead_end(walk, result, without)
  claim every others: List<Cell> {
    if is_dead_end(walk, others, without) {
      every room in result { others.has(room) }
    }
  }

  var rooms = walk.chart.rooms.keys()
  proof pigeonhole_in_range(rooms, room => room.number(), 0, cell_count)
  while next_room(walk, rooms, without) is some(next) {
    // No room is listed twice, and there are only so many, so the search ends.
    invariant rooms.size <= cell_count and rooms.all_distinct(room => room.number())
    decreases cell_count - rooms.size

    rooms.push(next)
    proof pigeonhole_in_range(rooms, room => room.number(), 0, cell_count)
  }

  rooms
}

fn next_room(walk: Walk, rooms: [Cell], without: Emblem) -> Cell? {
  for from in reverse rooms {
    for side in Side.all {
      to = walk.dungeon.layout.through(from, side) else continue
      if not rooms.has(to) and would_pass(walk, rooms, Edge.between(from, to), without) {
        return to
      }
    }
  }

  none
}
