// A party's walk through the dungeon, a room at a time.
import ./chart { Chart, Habit, Route, Way, more_steps_do_no_harm, the_rest_is_a_route }
import ./dungeon { Dungeon }
import ./grid { Cell, Edge, Side, cell_count, lobby }
import ./keys { Emblem, Keys }

part proofs/walk

// The room that the party has come to, and where the keys are once it has searched that room.
pub data Step { cell: Cell, keys: Keys }

// A step follows a passage, and goes through a door only with its key. They pocket every key on the
// floor of the room that they come to, and no other key moves.
pub spec fn is_fair(dungeon: Dungeon, before: Step, after: Step) -> Bool {
  dungeon.layout.are_joined(before.cell, after.cell)
    and (every emblem: Emblem {
      if dungeon.doors.get(emblem) == Edge.between(before.cell, after.cell) {
        before.keys.guests_have(emblem)
      }
    })
    and has_searched(before.keys, after)
}

pub spec fn has_searched(before: Keys, step: Step) -> Bool {
  every emblem: Emblem {
    step.keys.place(emblem)
      == if before.place(emblem) == :floor(step.cell) {
        :pocket(:guests)
      } else {
        before.place(emblem)
      }
  }
}

fn way_out(dungeon: Dungeon, keys: Keys, cell: Cell, side: Side) -> Way? {
  to = try dungeon.layout.through(cell, side)
  is_tempting = dungeon.chests.has(to) or not keys.at(:floor(to)).is_empty()
  Way { side, to, door: dungeon.door_on(Edge.between(cell, to)), is_tempting }
}

// Whether these are just the ways out of a room, each with the door that's really there.
spec fn is_view_from(dungeon: Dungeon, cell: Cell, ways: [Way]) -> Bool {
  (every way in ways {
    dungeon.layout.through(cell, way.side) == way.to
      and way.door == dungeon.door_on(Edge.between(cell, way.to))
  })
    and (every side: Side {
      if dungeon.layout.through(cell, side) is some(to) { ways.any(way => way.to == to) }
    })
}

// This is the only way that anything about the dungeon gets onto a chart.
fn look_around(dungeon: Dungeon, keys: Keys, cell: Cell) -> List<Way> {
  claim is_view_from(dungeon, cell, result)
  claim every way in result {
    way.is_tempting
      == (dungeon.chests.has(way.to) or any emblem: Emblem { keys.place(emblem) == :floor(way.to) })
  }

  Side.all.filter_map(side => way_out(dungeon, keys, cell, side))
}

// Whether all that's on a chart was seen from the rooms of these steps, and none is left off.
spec fn is_chart_after(dungeon: Dungeon, steps: [Step], chart: Chart) -> Bool {
  (every step in steps { chart.has_entered(step.cell) })
    and (every cell, ways in chart.rooms {
      steps.any(step => step.cell == cell and ways == look_around(dungeon, step.keys, cell))
    })
}

// Whether a step is the first of the route that a chart, a pocket and a habit give. Choosing that
// route is given nothing else.
spec fn is_chosen_from(chart: Chart, habit: Habit, before: Step, after: Step) -> Bool {
  chart.choose_route(before.cell, before.keys.at(:pocket(:guests)), habit) is some(route)
    and after.cell == route[0].to
}

pub type Walk {
  pub readonly dungeon: Dungeon,
  pub readonly habit: Habit,
  pub readonly steps: List<Step>,
  pub readonly chart: Chart,
  // The chart as it was after each step.
  charts: ProofOnly<List<Chart>>,
}
  claim @steps.size > 0 and @steps[0].cell == lobby
  claim every i in 1..@steps.size { is_fair(@dungeon, @steps[i - 1], @steps[i]) }
  // The chart has the rooms that they've stood in and no others, and it's true to life.
  claim every step in @steps { @chart.has_entered(step.cell) }
  claim every cell, _ in @chart.rooms { @steps.any(step => step.cell == cell) }
  claim every cell, ways in @chart.rooms { is_view_from(@dungeon, cell, ways) }
  // Every step is chosen from what they'd seen before it.
  claim @charts.size == @steps.size and identical(@charts[@steps.size - 1], @chart)
  claim every i in 0..@steps.size { is_chart_after(@dungeon, @steps[..i + 1], @charts[i]) }
  claim every i in 1..@steps.size {
    is_chosen_from(@charts[i - 1], @habit, @steps[i - 1], @steps[i])
  }
  // They never overlook a key.
  claim every emblem: Emblem {
    if @steps[@steps.size - 1].keys.place(emblem) is :floor(cell) { not @chart.has_entered(cell) }
  }

// The party comes down the stairs, with the keys wherever the slime left them.
pub fn Walk.new(dungeon: Dungeon, keys: Keys, habit: Habit) -> Walk {
  claim identical(result.dungeon, dungeon) and has_searched(keys, result.steps[0])
  claim result.habit == habit and result.steps.size == 1

  step = arrive(lobby, keys)
  var chart = Chart {}
  chart.rooms[lobby] = look_around(dungeon, step.keys, lobby)
  Walk { dungeon, habit, steps: [step], chart, charts: proof_only([chart]) }
}

fn arrive(cell: Cell, keys: Keys) -> Step {
  claim result.cell == cell and has_searched(keys, result)

  Step { cell, keys: keys.moved(:floor(cell), :pocket(:guests)) }
}

pub fn Walk.latest(self) -> Step { @steps[@steps.size - 1] }

pub fn Walk.pocket(self) -> List<Emblem> {
  claim every emblem: Emblem { result.has(emblem) == @latest().keys.guests_have(emblem) }

  @latest().keys.at(:pocket(:guests))
}

pub fn Walk.is_over(self) -> Bool {
  @latest().cell == lobby and not @chart.has_more_to_explore(@pocket())
}

pub spec fn has_entered_every_hall(walk: Walk) -> Bool {
  every cell, _ in walk.dungeon.layout.halls { walk.chart.has_entered(cell) }
}

// Whether each passage that they left unexplored has a door whose key they don't hold.
pub spec fn has_tried_everything(walk: Walk) -> Bool {
  every cell, _ in walk.chart.rooms {
    every side: Side {
      if walk.dungeon.layout.through(cell, side) is some(next)
          and not walk.chart.has_entered(next) {
        walk.dungeon.door_on(Edge.between(cell, next)) is some(emblem)
          and not walk.latest().keys.guests_have(emblem)
      }
    }
  }
}

// Whether their chart shows a room that they want to be in, at most this many steps away.
pub spec fn Walk.has_goal_within(self, steps: Int) -> Bool {
  any goal: Cell {
    @chart.is_goal(goal, @pocket()) and @chart.is_within(steps, @latest().cell, goal, @pocket())
  }
}

// They think again in every room, since they may have seen something new.
pub fn Walk.advance(edit self) {
  require not @is_over()
  claim terminates
  claim never panics
  claim identical(@dungeon, old @dungeon) and @habit == old @habit
  claim @steps == old @steps + [@latest()]

  // They never dither. Each step comes to a new room, or is a step nearer to their goal.
  spec room_count = old @chart.rooms.size
  claim @chart.rooms.size == room_count + 1
    or (@chart.rooms.size == room_count and @has_goal_within(cell_count - 1))
  claim every steps in 1..cell_count {
    if @chart.rooms.size == room_count and (old self).has_goal_within(steps) {
      @has_goal_within(steps - 1)
    }
  }

  proof a_goal_is_in_reach(self)
  Step { cell, keys } = @latest()
  route =
    @chart.choose_route(cell, @pocket(), @habit) else panic("they can always retrace their steps")
  way = route[0]
  proof the_rest_is_a_route(@chart, cell, route, route.size - 1, @pocket())
  prove every steps in route.size - 1..cell_count {
    @chart.is_within(steps, way.to, route[route.size - 1].to, @pocket())
  } by {
    more_steps_do_no_harm(@chart, route.size - 1, steps, way.to, @pocket())
  }

  // The chart is true to life, so a way that it allows is a fair one in the dungeon.
  prove @dungeon.layout.through(cell, way.side) == way.to and way.is_passable(@pocket())
  prove way.door == @dungeon.door_on(Edge.between(cell, way.to))
  step = arrive(way.to, keys)
  prove if @chart.has_entered(way.to) { step.keys == keys }
  if not @chart.has_entered(way.to) {
    @chart.rooms[way.to] = look_around(@dungeon, step.keys, way.to)
  }

  @steps.push(step)
  @charts = proof_only(@charts + [@chart])
}
