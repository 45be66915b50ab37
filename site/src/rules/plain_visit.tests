// A slow, plain visit, written from "How to play" and the briefing. It has no chart and no diary,
// and must share no code with those that do.
import random
import ./calendar { Day, habit_on }
import ./dungeon { Dungeon }
import ./grid { Cell, Edge, lobby }
import ./keys { Emblem, Keys }
import ./rating { Rating, Tally }
import ./report { open_up }
import ./sketch { Digging, Lock, furnished, grown, scattered, walled }

// The steps from the nearest of `starts` to each room that these passages lead to.
fn distances(passages: [Edge], starts: [Cell]) -> Map<Cell, Int> {
  var steps = Map.of(starts, cell => (cell, 0))
  for so_far in 0..passages.size {
    for Edge { first, second } in passages {
      if steps.get(first) == so_far and not steps.has(second) { steps[second] = so_far + 1 }
      if steps.get(second) == so_far and not steps.has(first) { steps[first] = so_far + 1 }
    }
  }

  steps
}

// They hold the keys that lay in the rooms that they've been in.
fn has_key(route: [Cell], keys: Keys, emblem: Emblem) -> Bool {
  keys.place(emblem) is :floor(cell) and route.has(cell)
}

fn glints(dungeon: Dungeon, keys: Keys, cell: Cell) -> Bool {
  dungeon.chests.has(cell) or Emblem.all.any(emblem => keys.place(emblem) == :floor(cell))
}

fn plain_route(dungeon: Dungeon, keys: Keys, day: Day) -> List<Cell> {
  passages = dungeon.layout.passages()
  var route: List<Cell> = [lobby]
  loop {
    here = route[route.size - 1]
    known = passages.filter(edge => {
      is_locked =
        dungeon.doors.any((emblem, door) => door == edge and not has_key(route, keys, emblem))
      not is_locked and (route.has(edge.first) or route.has(edge.second))
    })

    away = distances(known, [here])
    unexplored = away.keys().filter(cell => not route.has(cell))
    if unexplored.is_empty() and here == lobby { return route }
    least = unexplored.map(cell => away[cell]).min()
    nearest = unexplored.filter(cell => away[cell] == least)
    glinting = nearest.filter(cell => glints(dungeon, keys, cell))
    goals: List<Cell> = if unexplored.is_empty() {
      [lobby]
    } else if glinting.is_empty() {
      nearest
    } else {
      glinting
    }

    left = distances(known, goals)
    onward = habit_on(day)
      .filter_map(side => here.neighbor(side))
      .filter(next => known.has(Edge.between(here, next)) and left[next] < left[here])

    route.push(onward[0])
  }
}

// Each door and chest has a count that runs up to ten while they wait for it.
fn plain_tally(dungeon: Dungeon, keys: Keys, route: [Cell]) -> Tally {
  passages = dungeon.layout.passages()
  var tally = Tally {}
  var walked = List<Edge>()
  var door_waits = Map<Edge, Int>(), chest_waits = Map<Cell, Int>()
  for i in 1..route.size {
    (been, from, to) = (route[..i], route[i - 1], route[i])
    for emblem, door in dungeon.doors {
      is_here = from == door.first or from == door.second
      if door_waits.has(door) or (is_here and not has_key(been, keys, emblem)) {
        door_waits[door] = min((door_waits.get(door) else 0) + 1, 10)
      }
    }

    for chest in dungeon.chests {
      if chest_waits.has(chest) or passages.has(Edge.between(from, chest)) {
        chest_waits[chest] = min((chest_waits.get(chest) else 0) + 1, 10)
      }
    }

    passage = Edge.between(from, to)
    tally.steps += 1
    if walked.has(passage) {
      tally.retraced += 1
      continue
    }

    tally.anticipation += door_waits.get(passage) else 0
    if been.has(to) {
      saved = distances(walked, [from])[to] - 1
      tally.shortcuts += if dungeon.doors.values().has(passage) { 2 * saved } else { saved }
    } else {
      tally.anticipation += chest_waits.get(to) else 0
    }

    walked.push(passage)
  }

  tally
}

fn plain_rating(tally: Tally, day: Day) -> Rating {
  quarters = [1, 2, 3, 4]
  percent = 100 * tally.retraced / max(tally.steps, 1)
  Rating {
    anticipation: 1 + quarters.count(n => 4 * tally.anticipation >= n * day.anticipation),
    shortcuts: 1 + quarters.count(n => 4 * tally.shortcuts >= n * day.shortcuts),
    backtracking: 1 + [20, 28, 36, 44].count(most => percent <= most),
  }
}

fn expect_the_plain_visit(dungeon: Dungeon, day: Day) {
  report = open_up(dungeon, day)
  keys = report.night.keys_at_dawn()
  route = plain_route(dungeon, keys, day)
  expect report.diary.map(entry => entry.cell) == route
  expect report.tally == plain_tally(dungeon, keys, route)
  if dungeon.layout.halls.keys().all(cell => route.has(cell)) {
    expect report.visit.snag is none and report.rating == plain_rating(report.tally, day)
  } else {
    expect report.visit.snag is not none and report.rating.total() == 3
  }
}

test "the route, the points and the stars are the plain visit's" (
  diggings: List<Digging>,
  locks: List<Lock>,
  chests: List<u8>,
  day: Day,
) {
  expect_the_plain_visit(furnished(grown(diggings), locks, chests), day)
}

test "they are in large dungeons too, which have loops and long waits" {
  set_time_limit(120s)
  var rng = random.new(each(0..120))
  expect_the_plain_visit(scattered(8 + rng.below(27), edit rng), Day.all[rng.below(7)])
}

test "they are with walls too, whose passages the plain visit doesn't have" {
  set_time_limit(120s)
  var rng = random.new(each(0..60))
  dungeon = walled(scattered(14 + rng.below(21), edit rng), 1 + rng.below(12), edit rng)
  expect_the_plain_visit(dungeon, Day.all[rng.below(7)])
}
