// A whole visit, and what to blame if it gets stuck.
import ./blame { is_only_waiting, worst_of }
import ./chart { Habit }
import ./dungeon { Dungeon }
import ./grid { Cell, Edge, Side, cell_count, lobby }
import ./keys { Emblem, Keys, Place }
import ./layout { halls_are_connected }
import ./walk { Walk, has_searched }

// A locked door that kept the party in `near` from getting to `far`, and where its key was.
pub data Snag { emblem: Emblem, near: Cell, far: Cell, key: Place }

pub type Visit { pub readonly walk: Walk, pub readonly snag: Snag? }
  // Stuck or not, they do all that they can, and then walk back to the stairs.
  claim has_tried_everything(@walk) and @walk.latest().cell == lobby
  // They never go through a wall that the landlord put up.
  claim every i in 1..@walk.steps.size {
    not @walk.dungeon.layout.walls.has(Edge.between(@walk.steps[i - 1].cell, @walk.steps[i].cell))
  }
  // A door is named just when there's a hall that they didn't get into.
  claim (@snag is none) == has_entered_every_hall(@walk)
  claim if @snag is some(snag) { is_to_blame(@walk, snag) }
  // It's never a door that's only waiting for another that stopped them.
  claim if @snag is some(snag) {
    every other: Snag {
      if is_to_blame(@walk, other) { not is_only_waiting(@walk, snag.emblem, other.emblem) }
    }
  }

// Whether they've been in every room that's one passage away from a room that they've been in.
spec fn has_been_everywhere(walk: Walk) -> Bool {
  every cell, _ in walk.chart.rooms {
    every side: Side {
      if walk.dungeon.layout.through(cell, side) is some(next) { walk.chart.has_entered(next) }
    }
  }
}

spec fn has_entered_every_hall(walk: Walk) -> Bool {
  every cell, _ in walk.dungeon.layout.halls { walk.chart.has_entered(cell) }
}

proof fn everywhere_is_every_hall(walk: Walk) {
  claim has_been_everywhere(walk) == has_entered_every_hall(walk)

  if has_been_everywhere(walk) {
    spec rooms = walk.chart.rooms.keys()
    prove every cell: Cell { rooms.has(cell) == walk.chart.has_entered(cell) }
    halls_are_connected(walk.dungeon.layout, rooms)
  }
}

// Whether each passage that they left unexplored has a door whose key they don't hold.
spec fn has_tried_everything(walk: Walk) -> Bool {
  every cell, _ in walk.chart.rooms {
    every side: Side {
      if walk.dungeon.layout.through(cell, side) is some(next)
          and not walk.chart.has_entered(next) {
        walk.dungeon.door_on(Edge.between(cell, next)) is some(emblem)
          and not walk.latest().keys.guests_have(emblem)
      }
    }
  }
}

proof fn nothing_is_left_untried(walk: Walk) {
  require walk.is_over()
  claim has_tried_everything(walk)

  prove every _, ways in walk.chart.rooms {
    every way in ways {
      walk.chart.has_entered(way.to)
        or (way.door is some(emblem) and not walk.latest().keys.guests_have(emblem))
    }
  }

  prove every cell, ways in walk.chart.rooms {
    every way in ways { way.door == walk.dungeon.door_on(Edge.between(cell, way.to)) }
  }
}

// The door really stands between a room that they reached and one that they didn't, and its key
// really is where the snag says, which is somewhere that they couldn't get it.
spec fn is_to_blame(walk: Walk, snag: Snag) -> Bool {
  walk.dungeon.doors.get(snag.emblem) == Edge.between(snag.near, snag.far)
    and walk.dungeon.layout.are_joined(snag.near, snag.far)
    and walk.chart.has_entered(snag.near)
    and not walk.chart.has_entered(snag.far)
    and walk.latest().keys.place(snag.emblem) == snag.key
    and match snag.key {
      :floor(cell) => not walk.chart.has_entered(cell)
      :slime => true
      :pocket(holder) => holder == :landlord
    }
}

// They take at most a step for each cell of the plot, and one more, for each room that they enter.
pub const most_steps = cell_count * (cell_count + 1)

pub fn make_visit(dungeon: Dungeon, keys: Keys, habit: Habit) -> Visit {
  // Every visit ends.
  claim terminates
  claim never panics
  claim result.walk.steps.size <= most_steps

  claim identical(result.walk.dungeon, dungeon) and has_searched(keys, result.walk.steps[0])
  claim result.walk.habit == habit

  var walk = Walk(dungeon, keys, habit)
  spec var steps_left = cell_count
  while not walk.is_over() {
    // There are only so many new rooms, and between two of them they only get nearer to the next.
    invariant walk.chart.rooms.size <= cell_count and 0 <= steps_left <= cell_count
    invariant steps_left == cell_count or walk.has_goal_within(steps_left)
    invariant walk.steps.size + steps_left <= walk.chart.rooms.size * (cell_count + 1)
    decreases most_steps - walk.steps.size

    spec room_count = walk.chart.rooms.size
    walk.advance()
    spec steps_left = if walk.chart.rooms.size > room_count { cell_count } else { steps_left - 1 }
    proof pigeonhole_in_range(walk.chart.rooms.keys(), cell => cell.number(), 0, cell_count)
  }

  proof nothing_is_left_untried(walk)
  proof everywhere_is_every_hall(walk)
  snag = worst_of(snags(walk), walk)
  Visit { walk, snag }
}

fn snags(walk: Walk) -> List<Snag> {
  proved require has_tried_everything(walk)
  claim result.is_empty() == has_been_everywhere(walk)
  claim every snag: Snag { result.has(snag) == is_to_blame(walk, snag) }

  var found = List<Snag>()
  for near, _ in walk.chart.rooms {
    invariant every snag in found { is_to_blame(walk, snag) }
    invariant every cell, _ in walk.chart.rooms {
      every side: Side {
        if not _rest.has(cell) and snag_at(walk, cell, side) is some(snag) { found.has(snag) }
      }
    }

    found.append(Side.all.filter_map(side => snag_at(walk, near, side)))
  }

  prove every snag: Snag {
    if is_to_blame(walk, snag) {
      walk.chart.rooms.has(snag.near) and any side: Side { snag_at(walk, snag.near, side) == snag }
    }
  }

  found
}

fn snag_at(walk: Walk, near: Cell, side: Side) -> Snag? {
  far = try walk.dungeon.layout.through(near, side)
  if walk.chart.has_entered(far) { return none }
  emblem = try walk.dungeon.door_on(Edge.between(near, far))
  Snag { emblem, near, far, key: walk.latest().keys.place(emblem) }
}
