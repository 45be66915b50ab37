// What adventurers know, and how they choose a route from it. This file doesn't import the dungeon,
// so a choice can't depend on a room that they haven't seen.
import ./grid { Cell, Side, cell_count, lobby }
import ./keys { Emblem }

part proofs/chart

// A way out of a room, and what can be seen along it. Doors have bars, so they hide nothing.
pub data Way { side: Side, to: Cell, door: Emblem?, is_tempting: Bool }

pub fn Way.is_passable(self, pocket: [Emblem]) -> Bool { pocket.has(@door else return true) }

// The ways out of each room that they've stood in.
pub data Chart { rooms: Map<Cell, List<Way>> = Map() }

pub fn Chart.has_entered(self, cell: Cell) -> Bool { @rooms.has(cell) }

// They've seen the rooms that they've stood in, and the rooms one passage away from those.
pub fn Chart.has_seen(self, cell: Cell) -> Bool {
  @has_entered(cell) or @rooms.any((_, ways) => ways.any(way => way.to == cell))
}

pub fn Chart.has_more_to_explore(self, pocket: [Emblem]) -> Bool {
  @rooms.any((_, ways) => ways.any(way => way.is_passable(pocket) and not @has_entered(way.to)))
}

// The order in which a party tries the sides of a room, when nothing else decides.
pub type Habit = [Side; 4] where it.has(:up) and it.has(:right) and it.has(:down) and it.has(:left)

// A route is never empty, and each of its ways starts where the one before it ended.
pub type Route = List<Way> where it.size > 0

fn last_way(route: Route) -> Way { route[route.size - 1] }

spec fn Chart.shows(self, from: Cell, way: Way, pocket: [Emblem]) -> Bool {
  @rooms.get(from) is some(ways) and ways.has(way) and way.is_passable(pocket)
}

pub spec fn Chart.shows_route(self, from: Cell, route: [Way], pocket: [Emblem]) -> Bool {
  every i in 0..route.size {
    @shows(if i == 0 { from } else { route[i - 1].to }, route[i], pocket)
  }
}

// Whether the chart has a way from one room to the next, with no door that they can't open.
pub spec fn Chart.leads(self, from: Cell, to: Cell, pocket: [Emblem]) -> Bool {
  @rooms.get(from) is some(ways) and ways.any(way => way.to == to and way.is_passable(pocket))
}

// Whether such ways lead from one room to another in this many steps, or fewer.
pub spec fn Chart.is_within(self, steps: Int, from: Cell, to: Cell, pocket: [Emblem]) -> Bool {
  decreases max(steps, 0)

  if from == to { return steps >= 0 }
  steps > 0 and any before: Cell {
    @leads(before, to, pocket) and @is_within(steps - 1, from, before, pocket)
  }
}

// They want any room that they haven't been in, or with nothing left to explore, the lobby.
pub spec fn Chart.is_goal(self, cell: Cell, pocket: [Emblem]) -> Bool {
  if @has_more_to_explore(pocket) { not @has_entered(cell) } else { cell == lobby }
}

fn Chart.passable_ways(self, from: Cell, pocket: [Emblem], habit: Habit) -> List<Way> {
  claim every way in result { @shows(from, way, pocket) }
  claim every to: Cell {
    if @leads(from, to, pocket) { result.any(way => way.to == to) }
  }

  ways = @rooms.get(from) else return []
  ways
    .filter(way => way.is_passable(pocket))
    .sorted_by(way => habit.find(way.side) else panic("a habit has every side"))
}

spec fn has_route(routes: [Route], to: Cell, steps: Int) -> Bool {
  routes.any(route => last_way(route).to == to and route.size <= steps)
}

spec fn end_number(route: Route) -> Int { last_way(route).to.number() }

// Whether there's a route of at most `steps` to each room that `from` leads to, but for the start.
spec fn Chart.has_branched(
  self,
  routes: [Route],
  start: Cell,
  from: Cell,
  steps: Int,
  pocket: [Emblem],
) -> Bool {
  every to: Cell {
    if to != start and @leads(from, to, pocket) { has_route(routes, to, steps) }
  }
}

// Adds a route that goes on from `so_far` by each of these ways, if it comes to a new room.
fn branch_out(edit routes: List<Route>, start: Cell, so_far: [Way], ways: [Way]) {
  proved require routes.all_distinct(end_number) and so_far.size <= cell_count
  proved require every route in routes { route.size <= so_far.size + 1 }
  claim routes.all_distinct(end_number) and routes.size <= cell_count
  claim (old routes).is_prefix_of(routes)
  claim every i in (old routes.size)..routes.size {
    any way in ways { routes[i] == so_far + [way] }
  }

  claim every way in ways {
    way.to == start or has_route(routes, way.to, so_far.size + 1)
  }

  proof pigeonhole_in_range(routes, end_number, 0, cell_count)
  for way in ways {
    is_new = way.to != start and not routes.any(route => last_way(route).to == way.to)
    if is_new { routes.push(so_far + [way]) }
    proof pigeonhole_in_range(routes, end_number, 0, cell_count)
  }
}

// The shortest route to each other room that they can reach, nearest first and then by habit.
fn Chart.routes_from(self, start: Cell, pocket: [Emblem], habit: Habit) -> List<Route> {
  claim terminates
  claim never panics
  claim result.all_distinct(end_number)
  claim every route in result {
    @shows_route(start, route, pocket) and route.size <= cell_count
  }

  claim @has_branched(result, start, start, 1, pocket)
  claim every route in result {
    @has_branched(result, start, last_way(route).to, route.size + 1, pocket)
  }

  var routes = List<Route>()
  branch_out(edit routes, start, [], @passable_ways(start, pocket, habit))
  var done = 0
  while done < routes.size {
    // The routes are found in order of length, so the first to reach a room is a shortest one.
    invariant every i, route in routes {
      @shows_route(start, route, pocket) and route.size <= i + 1
    }

    invariant every j in 0..routes.size {
      every i in 0..j { routes[i].size <= routes[j].size }
    }

    invariant done == routes.size or every route in routes { route.size <= routes[done].size + 1 }
    invariant every i in 0..done {
      @has_branched(routes, start, last_way(routes[i]).to, routes[i].size + 1, pocket)
    }

    decreases cell_count - done

    so_far = copy routes[done]
    branch_out(edit routes, start, so_far, @passable_ways(last_way(so_far).to, pocket, habit))
    done += 1
  }

  routes
}

// They make for the nearest room that they haven't been in. Of two that are as near, one that shows
// a key or a chest comes first. With nothing left to explore, they make for the lobby.
pub fn Chart.choose_route(self, here: Cell, pocket: [Emblem], habit: Habit) -> Route? {
  claim terminates
  claim never panics
  claim if result is some(route) { @shows_route(here, route, pocket) }
  claim if result is some(route) {
    every way in route { @has_seen(way.to) }
  }

  // If the chart shows a way to a goal, they find one, and no goal is nearer.
  claim if result is some(route) {
    @is_goal(last_way(route).to, pocket) and route.size <= cell_count
  }

  claim every steps: Int {
    every goal: Cell {
      if goal != here and @is_goal(goal, pocket) and @is_within(steps, here, goal, pocket) {
        result is some(route) and route.size <= steps
      }
    }
  }

  routes = @routes_from(here, pocket, habit)
  prove every steps: Int {
    every to: Cell {
      if to != here and @is_within(steps, here, to, pocket) { has_route(routes, to, steps) }
    }
  } by {
    finds_the_shortest(self, routes, here, steps, pocket)
  }

  if not @has_more_to_explore(pocket) {
    return routes.first_where(route => last_way(route).to == lobby)
  }

  onward = routes.filter(route => not @has_entered(last_way(route).to))
  onward.min_by(route => (route.size, not last_way(route).is_tempting))
}
