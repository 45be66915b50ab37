// A party's walk through the dungeon, a room at a time.
import ./chart { Chart, Habit, Route, Way }
import ./dungeon { Dungeon }
import ./grid { Cell, Edge, Side, lobby }
import ./keys { Emblem, Keys }

// The room that the party has come to, and where the keys are once it has searched that room.
pub data Step { cell: Cell, keys: Keys }

// A step follows a passage, and goes through a door only with its key. They pocket every key on the
// floor of the room that they come to, and no other key moves.
pub spec fn is_fair(dungeon: Dungeon, before: Step, after: Step) -> Bool {
  dungeon.layout.are_joined(before.cell, after.cell)
    and (every emblem: Emblem {
      if dungeon.doors.get(emblem) == Edge.between(before.cell, after.cell) {
        before.keys.guests_have(emblem)
      }
    })
    and has_searched(before.keys, after)
}

pub spec fn has_searched(before: Keys, step: Step) -> Bool {
  every emblem: Emblem {
    step.keys.place(emblem)
      == if before.place(emblem) == :floor(step.cell) {
        :pocket(:guests)
      } else {
        before.place(emblem)
      }
  }
}

fn way_out(dungeon: Dungeon, keys: Keys, cell: Cell, side: Side) -> Way? {
  to = try dungeon.layout.through(cell, side)
  is_tempting = dungeon.chests.has(to) or not keys.at(:floor(to)).is_empty()
  Way { side, to, door: dungeon.door_on(Edge.between(cell, to)), is_tempting }
}

// Whether these are just the ways out of a room, each with the door that's really there.
spec fn is_view_from(dungeon: Dungeon, cell: Cell, ways: [Way]) -> Bool {
  (every way in ways {
    dungeon.layout.through(cell, way.side) == way.to
      and way.door == dungeon.door_on(Edge.between(cell, way.to))
  })
    and (every side: Side {
      if dungeon.layout.through(cell, side) is some(to) { ways.any(way => way.to == to) }
    })
}

// This is the only way that anything about the dungeon gets onto a chart.
fn look_around(dungeon: Dungeon, keys: Keys, cell: Cell) -> List<Way> {
  claim is_view_from(dungeon, cell, result)
  claim every way in result {
    way.is_tempting
      == (dungeon.chests.has(way.to) or any emblem: Emblem { keys.place(emblem) == :floor(way.to) })
  }

  Side.all.filter_map(side => way_out(dungeon, keys, cell, side))
}

pub type Walk {
  pub readonly dungeon: Dungeon,
  pub readonly steps: List<Step>,
  pub readonly chart: Chart,
}
  claim @steps.size > 0 and @steps[0].cell == lobby
  claim every i in 1..@steps.size { is_fair(@dungeon, @steps[i - 1], @steps[i]) }
  // The chart has the rooms that they've stood in and no others, and it's true to life.
  claim every step in @steps { @chart.has_entered(step.cell) }
  claim every cell, _ in @chart.rooms { @steps.any(step => step.cell == cell) }
  claim every cell, ways in @chart.rooms { is_view_from(@dungeon, cell, ways) }
  // They never overlook a key.
  claim every emblem: Emblem {
    if @steps[@steps.size - 1].keys.place(emblem) is :floor(cell) { not @chart.has_entered(cell) }
  }

// The party comes down the stairs, with the keys wherever the slime left them.
pub fn Walk.new(dungeon: Dungeon, keys: Keys) -> Walk {
  claim identical(result.dungeon, dungeon) and has_searched(keys, result.steps[0])

  var chart = Chart {}
  chart.rooms[lobby] = look_around(dungeon, keys, lobby)
  Walk { dungeon, steps: [arrive(lobby, keys)], chart }
}

fn arrive(cell: Cell, keys: Keys) -> Step {
  claim result.cell == cell and has_searched(keys, result)

  Step { cell, keys: keys.moved(:floor(cell), :pocket(:guests)) }
}

pub fn Walk.latest(self) -> Step { @steps[@steps.size - 1] }

pub fn Walk.pocket(self) -> List<Emblem> {
  claim every emblem: Emblem { result.has(emblem) == @latest().keys.guests_have(emblem) }

  @latest().keys.at(:pocket(:guests))
}

pub fn Walk.is_over(self) -> Bool {
  @latest().cell == lobby and not @chart.has_more_to_explore(@pocket())
}

fn Walk.choose_route(self, habit: Habit) -> Route? {
  @chart.choose_route(@latest().cell, @pocket(), habit)
}

// They think again in every room, since they may have seen something new.
pub fn Walk.advance(edit self, habit: Habit) {
  require not @is_over()
  claim identical(@dungeon, old @dungeon) and @steps[0] == old @steps[0]

  // Where they go depends on their chart, their pocket and their habit, and on nothing else.
  claim (old self).choose_route(habit) is some(chosen) and @latest().cell == chosen[0].to

  Step { cell, keys } = @latest()
  route =
    @chart.choose_route(cell, @pocket(), habit) else panic("they can always retrace their steps")
  way = route[0]

  // The chart is true to life, so a way that it allows is a fair one in the dungeon.
  prove @dungeon.layout.through(cell, way.side) == way.to and way.is_passable(@pocket())
  prove way.door == @dungeon.door_on(Edge.between(cell, way.to))
  step = arrive(way.to, keys)
  @chart.rooms[way.to] = look_around(@dungeon, keys, way.to)
  @steps.push(step)
}
