// What adventurers know, and how they choose a route from it. This file doesn't import the dungeon,
// so a choice can't depend on a room that they haven't seen.
import ./grid { Cell, Side, lobby }
import ./keys { Emblem }

// A way out of a room, and what can be seen along it. Doors have bars, so they hide nothing.
pub data Way { side: Side, to: Cell, door: Emblem?, is_tempting: Bool }

pub fn Way.is_passable(self, pocket: [Emblem]) -> Bool { pocket.has(@door else return true) }

// The ways out of each room that they've stood in.
pub data Chart { rooms: Map<Cell, List<Way>> = Map() }

pub fn Chart.has_entered(self, cell: Cell) -> Bool { @rooms.has(cell) }

// They've seen the rooms that they've stood in, and the rooms one passage away from those.
pub fn Chart.has_seen(self, cell: Cell) -> Bool {
  @has_entered(cell) or @rooms.any((_, ways) => ways.any(way => way.to == cell))
}

pub fn Chart.has_more_to_explore(self, pocket: [Emblem]) -> Bool {
  @rooms.any((_, ways) => ways.any(way => way.is_passable(pocket) and not @has_entered(way.to)))
}

// The order in which a party tries the sides of a room, when nothing else decides.
pub type Habit = [Side; 4]

// A route is never empty, and each of its ways starts where the one before it ended.
pub type Route = List<Way> where it.size > 0

fn last_way(route: Route) -> Way { route[route.size - 1] }

spec fn Chart.shows(self, from: Cell, way: Way, pocket: [Emblem]) -> Bool {
  @rooms.get(from) is some(ways) and ways.has(way) and way.is_passable(pocket)
}

pub spec fn Chart.shows_route(self, from: Cell, route: [Way], pocket: [Emblem]) -> Bool {
  every i in 0..route.size {
    @shows(if i == 0 { from } else { route[i - 1].to }, route[i], pocket)
  }
}

fn Chart.passable_ways(self, from: Cell, pocket: [Emblem], habit: Habit) -> List<Way> {
  claim every way in result { @shows(from, way, pocket) }

  ways = @rooms.get(from) else return []
  ways.filter(way => way.is_passable(pocket)).sorted_by(way => habit.find(way.side) else 0)
}

// The shortest route to each other room that they can reach, nearest first and then by habit.
fn Chart.routes_from(self, start: Cell, pocket: [Emblem], habit: Habit) -> List<Route> {
  claim every route in result { @shows_route(start, route, pocket) }

  var routes = List<Route>()
  for way in @passable_ways(start, pocket, habit) { routes.push([way]) }

  var done = 0
  while done < routes.size {
    so_far = copy routes[done]
    for way in @passable_ways(last_way(so_far).to, pocket, habit) {
      is_new = way.to != start and not routes.any(route => last_way(route).to == way.to)
      if is_new { routes.push(so_far + [way]) }
    }

    done += 1
  }

  routes
}

// They make for the nearest room that they haven't been in. Of two that are as near, one that shows
// a key or a chest comes first. With nothing left to explore, they make for the lobby.
pub fn Chart.choose_route(self, here: Cell, pocket: [Emblem], habit: Habit) -> Route? {
  claim if result is some(route) { @shows_route(here, route, pocket) }
  claim if result is some(route) {
    every way in route { @has_seen(way.to) }
  }

  routes = @routes_from(here, pocket, habit)
  if not @has_more_to_explore(pocket) {
    return routes.first_where(route => last_way(route).to == lobby)
  }

  onward = routes.filter(route => not @has_entered(last_way(route).to))
  onward.min_by(route => (route.size, not last_way(route).is_tempting))
}
