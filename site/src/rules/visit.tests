import random
import ./calendar { Day, habit_on }
import ./grid { all_cells }
import ./hall { Hall }
import ./keys { Place }
import ./sketch { Digging, Lock, at, dungeon_of, furnished, grown, names, reachable, scattered }
import ./slime { spend_night }

const leftward: Habit = [:left, :down, :right, :up]

fn visit_after_night(dungeon: Dungeon) -> Visit {
  make_visit(dungeon, spend_night(dungeon.layout, dungeon.keys).keys_at_dawn(), leftward)
}

fn route(visit: Visit) -> Text { names(visit.walk.steps.map(step => step.cell)) }

test "they fetch the key that the slime carried out from behind its own door" {
  visit = visit_after_night(dungeon_of("C1╶* E1─ F1╴", "sun:D1-E1 sun:F1"))
  expect route(visit) == "D1 C1 D1 E1 F1 E1 D1" and visit.snag is none
}

test "the slime has the key" {
  visit = visit_after_night(dungeon_of("C1╶ E1╴", "sun:D1-E1 sun:C1"))
  expect route(visit) == "D1 C1 D1"
  expect visit.snag == Snag { emblem: :sun, near: lobby, far: at("E1"), key: :slime }
}

test "the landlord forgot to leave the key" {
  visit = visit_after_night(dungeon_of("E1╴", "sun:D1-E1"))
  expect route(visit) == "D1" and visit.snag?.key == Place.pocket(:landlord)
}

test "a door that they can walk round doesn't leave them stuck" {
  visit = visit_after_night(dungeon_of("E1┐ E2┘ D2└", "sun:D1-E1"))
  expect route(visit) == "D1 D2 E2 E1 E2 D2 D1" and visit.snag is none
}

test "every visit ends, and reaches all that could be reached" (
  diggings: List<Digging>,
  locks: List<Lock>,
  chests: List<u8>,
) {
  dungeon = furnished(grown(diggings), locks, chests)
  visit = make_visit(dungeon, dungeon.keys, leftward)
  expect Set.of(visit.walk.chart.rooms.keys()) == reachable(dungeon, dungeon.keys)
  expect (visit.snag is none) == (visit.walk.chart.rooms.size == dungeon.layout.halls.size)
}

test "a new hall changes nothing until they've seen it" (
  diggings: List<Digging>,
  locks: List<Lock>,
  hall: Hall,
  spot: u8,
) {
  dungeon = furnished(grown(diggings), locks, [])
  cells = all_cells().filter(cell => dungeon.layout.can_build(hall, cell))
  if cells.is_empty() { return }
  added = cells[Int(spot) % cells.size]
  var larger = copy dungeon
  expect larger.build(hall, added) and larger.leave_chest(added) == not hall.has_drain

  var plain_walk = Walk(dungeon, dungeon.keys, leftward)
  var larger_walk = Walk(larger, dungeon.keys, leftward)
  while not larger_walk.chart.has_seen(added) and not plain_walk.is_over() {
    plain_walk.advance()
    larger_walk.advance()
    expect plain_walk.latest() == larger_walk.latest()
  }
}

test "a visit to a crowded plot ends too, whatever the habit" {
  var rng = random.new(each(0..40))
  dungeon = scattered(34, edit rng)
  keys = spend_night(dungeon.layout, dungeon.keys).keys_at_dawn()
  visit = make_visit(dungeon, keys, habit_on(Day.all[rng.below(7)]))
  expect dungeon.layout.halls.size >= 30
  expect Set.of(visit.walk.chart.rooms.keys()) == reachable(dungeon, keys)
}
