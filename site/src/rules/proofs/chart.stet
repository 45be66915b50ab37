// Lemmas about distances on a chart.
part of chart

pub proof fn more_steps_do_no_harm(
  chart: Chart,
  few: Int,
  many: Int,
  from: Cell,
  pocket: [Emblem],
) {
  require few <= many
  claim every to: Cell {
    if chart.is_within(few, from, to, pocket) { chart.is_within(many, from, to, pocket) }
  }

  decreases max(few, 0)

  if few > 0 {
    more_steps_do_no_harm(chart, few - 1, many - 1, from, pocket)
  }
}

// After the first step of a route, each of its other rooms is a step nearer.
pub proof fn the_rest_is_a_route(chart: Chart, from: Cell, route: [Way], i: Int, pocket: [Emblem]) {
  require chart.shows_route(from, route, pocket) and 0 <= i < route.size
  claim chart.is_within(i, route[0].to, route[i].to, pocket)
  decreases i

  if i > 0 { the_rest_is_a_route(chart, from, route, i - 1, pocket) }
}

// If the routes have branched from every room that they come to, none is missing or too long.
proof fn finds_the_shortest(
  chart: Chart,
  routes: [Route],
  start: Cell,
  steps: Int,
  pocket: [Emblem],
) {
  require chart.has_branched(routes, start, start, 1, pocket)
  require every route in routes {
    chart.has_branched(routes, start, last_way(route).to, route.size + 1, pocket)
  }

  claim every to: Cell {
    if to != start and chart.is_within(steps, start, to, pocket) { has_route(routes, to, steps) }
  }

  decreases max(steps, 0)

  if steps > 0 { finds_the_shortest(chart, routes, start, steps - 1, pocket) }
}
