// A whole visit, from the stairs and back to them, whether or not it gets stuck.
import ./blame { Snag, is_only_waiting, is_to_blame, snag_to_blame }
import ./chart { Habit }
import ./dungeon { Dungeon }
import ./grid { Edge, cell_count, lobby }
import ./keys { Keys }
import ./walk {
  Walk, has_entered_every_hall, has_searched, has_tried_everything, nothing_is_left_untried,
}

pub type Visit { pub readonly walk: Walk, pub readonly snag: Snag? }
  // Stuck or not, they do all that they can, and then walk back to the stairs.
  claim has_tried_everything(@walk) and @walk.latest().cell == lobby
  // They never go through a wall that the landlord put up.
  claim every i in 1..@walk.steps.size {
    not @walk.dungeon.layout.walls.has(Edge.between(@walk.steps[i - 1].cell, @walk.steps[i].cell))
  }
  // A door is named just when there's a hall that they didn't get into.
  claim (@snag is none) == has_entered_every_hall(@walk)
  claim if @snag is some(snag) { is_to_blame(@walk, snag) }
  // It's never a door that's only waiting for another that stopped them.
  claim if @snag is some(snag) {
    every other: Snag {
      if is_to_blame(@walk, other) { not is_only_waiting(@walk, snag.emblem, other.emblem) }
    }
  }

// They take at most a step for each cell of the plot, and one more, for each room that they enter.
pub const most_steps = cell_count * (cell_count + 1)

pub fn make_visit(dungeon: Dungeon, keys: Keys, habit: Habit) -> Visit {
  // Every visit ends.
  claim terminates
  claim never panics
  claim result.walk.steps.size <= most_steps

  claim identical(result.walk.dungeon, dungeon) and has_searched(keys, result.walk.steps[0])
  claim result.walk.habit == habit

  var walk = Walk(dungeon, keys, habit)
  spec var steps_left = cell_count
  while not walk.is_over() {
    // There are only so many new rooms, and between two of them they only get nearer to the next.
    invariant walk.chart.rooms.size <= cell_count and 0 <= steps_left <= cell_count
    invariant steps_left == cell_count or walk.has_goal_within(steps_left)
    invariant walk.steps.size + steps_left <= walk.chart.rooms.size * (cell_count + 1)
    decreases most_steps - walk.steps.size

    spec room_count = walk.chart.rooms.size
    walk.advance()
    spec steps_left = if walk.chart.rooms.size > room_count { cell_count } else { steps_left - 1 }
    proof pigeonhole_in_range(walk.chart.rooms.keys(), cell => cell.number(), 0, cell_count)
  }

  proof nothing_is_left_untried(walk)
  snag = snag_to_blame(walk)
  Visit { walk, snag }
}
