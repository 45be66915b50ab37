import random
import ./calendar { Day, request_on }
import ./dungeon { Dungeon }
import ./grid { Cell, lobby }
import ./report { open_up }
import ./sketch { Digging, Lock, dungeon_of, furnished, grown, scattered, walled }
import ./slime { circuit, spend_night }

fn figure_of(measure: Measure, halls: Str, furniture: Str = "") -> Int {
  dungeon = dungeon_of(halls, furniture)
  measure.figure(dungeon.layout, spend_night(dungeon.layout, dungeon.keys))
}

// The slime goes round by E1, E2, E3, D3, C3, C2 and C1. It misses D2, which opens only onto D3.
const ring = "C1┌ C2│* C3└ D3─ E3┘* E2│ E1┐ D2╷"

test "a drain counts once, however many keys it holds, and a key elsewhere not at all" {
  expect figure_of(:drains_with_keys, ring, "sun:D2 moon:C1") == 0
  expect figure_of(:drains_with_keys, ring, "sun:E1 moon:E2") == 1
  expect figure_of(:drains_with_keys, ring, "sun:E1 moon:D3") == 2
}

test "a room on the circuit counts once, and so does the lobby" {
  expect figure_of(:rooms_on_circuit, "") == 1
  expect figure_of(:rooms_on_circuit, "C1─ B1╶") == 3
  expect figure_of(:rooms_on_circuit, ring) == 8
}

test "a key isn't spared if it's in the landlord's pocket, or the slime keeps it" {
  expect figure_of(:keys_spared, ring, "moon:C1 star:E1") == 0
  expect figure_of(:keys_spared, ring, "sun:D2 moon:C1 star:E1") == 1
}

test "the longest ride is one key's, and has to end at a drain" {
  expect figure_of(:longest_ride, ring, "sun:E2 moon:D3 star:C3") == 2
  expect figure_of(:longest_ride, "E1╴* C1─ B1─ A1╶", "sun:C1") == 0
  expect figure_of(:longest_ride, "E1─ F1╴ C1╶*", "sun:E1") == 4
}

test "the furthest room is measured by the shortest way, through any door" {
  expect figure_of(:furthest_room, "") == 0
  expect figure_of(:furthest_room, ring, "sun:D1-E1 moon:C1-C2") == 5
}

// The rest of this file is a plain version of README.md's table of requests. It reads the slime's
// route, and shares no other code with the figures.

// The step on which a key is swallowed, and the step on which it's dropped.
fn plain_ride(dungeon: Dungeon, route: [Cell], room: Cell) -> (Int?, Int?) {
  swallowed = route.find(room) else return (none, none)
  for step in swallowed..route.size {
    if dungeon.layout.halls[route[step]].has_drain { return (swallowed, step) }
  }

  (swallowed, none)
}

fn plain_depth(layout: Layout) -> Int {
  var reached: List<Cell> = [lobby]
  var steps = 0
  while reached.size < layout.halls.size {
    reached = layout.halls.keys().filter(cell => {
      reached.any(near => near == cell or layout.are_joined(near, cell))
    })

    steps += 1
  }

  steps
}

fn plain_figure_and_wish(dungeon: Dungeon, day: Day) -> (Int, Int) {
  route = circuit(dungeon.layout).map(leg => leg.cell)
  var drains = Set<Cell>(), spared = 0, longest = 0
  for emblem in Emblem.all {
    :floor(room) = dungeon.keys.place(emblem) else continue
    match plain_ride(dungeon, route, room) {
      (none, _) => spared += 1
      (some(swallowed), some(dropped)) => {
        drains.add(route[dropped])
        longest = max(longest, dropped - swallowed)
      }
      else => {}
    }
  }

  match day {
    :monday => (drains.size, 1)
    :tuesday => (drains.size, 2)
    :wednesday => (Set.of(route).size, 16)
    :thursday => (spared, 2)
    :friday => (longest, 10)
    :saturday => (plain_depth(dungeon.layout), 10)
    :sunday => (drains.size, 4)
  }
}

fn expect_the_plain_rosette(dungeon: Dungeon, day: Day) {
  report = open_up(dungeon, day)
  (figure, wanted) = plain_figure_and_wish(dungeon, day)
  expect report.figure == figure and request_on(day).wanted == wanted
  expect report.has_rosette == (figure >= wanted and report.visit.snag is none)
}

test "the figure and the rosette are the plain version's" (
  diggings: List<Digging>,
  locks: List<Lock>,
  day: Day,
) {
  expect_the_plain_rosette(furnished(grown(diggings), locks, []), day)
}

test "they are in large dungeons too, on every day, with walls and without" {
  set_time_limit(120s)
  var rng = random.new(each(0..40))
  dungeon = scattered(8 + rng.below(27), edit rng)
  with_walls = walled(dungeon, 1 + rng.below(12), edit rng)
  for day in Day.all {
    expect_the_plain_rosette(dungeon, day)
    expect_the_plain_rosette(with_walls, day)
  }
}
