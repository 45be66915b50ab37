// Why a party is never lost, and never gives up too soon.
part of walk

// They still have every key that they've ever had.
pub proof fn keys_are_kept(walk: Walk, i: Int) {
  require 0 <= i < walk.steps.size
  claim every later in i..walk.steps.size {
    every emblem: Emblem {
      if walk.steps[i].keys.guests_have(emblem) { walk.steps[later].keys.guests_have(emblem) }
    }
  }

  decreases walk.steps.size - i

  if i + 1 < walk.steps.size { keys_are_kept(walk, i + 1) }
}

// So each passage that they've come through is open to them, going back.
proof fn steps_can_be_retraced(walk: Walk, i: Int) {
  require 0 <= i < walk.steps.size
  claim walk.chart.is_within(
    walk.steps.size - 1 - i,
    walk.latest().cell,
    walk.steps[i].cell,
    walk.pocket(),
  )
  decreases walk.steps.size - i

  if i + 1 < walk.steps.size {
    steps_can_be_retraced(walk, i + 1)
    keys_are_kept(walk, i)
    spec (from, to) = (walk.steps[i].cell, walk.steps[i + 1].cell)
    prove is_fair(walk.dungeon, walk.steps[i], walk.steps[i + 1])
    prove walk.dungeon.layout.are_joined(to, from)
    spec ways = walk.chart.rooms[to]
    prove is_view_from(walk.dungeon, to, ways)
    prove ways.any(way => way.to == from)

    prove every way in ways {
      if way.to == from { way.is_passable(walk.pocket()) }
    }

    // The way back is on the chart, and any door in it is the one that they came through.
    prove walk.chart.leads(to, from, walk.pocket())
  }
}

// They're never lost. The lobby is a room that they've been in, and a new room is next to one.
proof fn a_goal_is_in_reach(walk: Walk) {
  claim walk.has_goal_within(walk.steps.size)

  prove every i in 0..walk.steps.size {
    walk.chart.is_within(walk.steps.size - 1, walk.latest().cell, walk.steps[i].cell, walk.pocket())
  } by {
    steps_can_be_retraced(walk, i)
    more_steps_do_no_harm(
      walk.chart,
      walk.steps.size - 1 - i,
      walk.steps.size - 1,
      walk.latest().cell,
      walk.pocket(),
    )
  }

  more_steps_do_no_harm(
    walk.chart,
    walk.steps.size - 1,
    walk.steps.size,
    walk.latest().cell,
    walk.pocket(),
  )
  prove every cell, ways in walk.chart.rooms {
    every way in ways {
      if way.is_passable(walk.pocket()) {
        walk.chart.leads(cell, way.to, walk.pocket())
          and walk.chart.is_within(walk.steps.size, walk.latest().cell, way.to, walk.pocket())
      }
    }
  }
}

// They don't give up while there's a way to a new room that they could take.
pub proof fn nothing_is_left_untried(walk: Walk) {
  require walk.is_over()
  claim has_tried_everything(walk)

  prove every _, ways in walk.chart.rooms {
    every way in ways {
      walk.chart.has_entered(way.to)
        or (way.door is some(emblem) and not walk.latest().keys.guests_have(emblem))
    }
  }

  prove every cell, ways in walk.chart.rooms {
    every way in ways { way.door == walk.dungeon.door_on(Edge.between(cell, way.to)) }
  }
}
