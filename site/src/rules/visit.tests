import random
import ./calendar { Day, habit_on }
import ./grid { all_cells }
import ./hall { Hall, Shape }
import ./sketch { Digging, Lock, at, dungeon_of, furnished, grown, names }
import ./slime { spend_night }

const leftward: Habit = [:left, :down, :right, :up]

fn visit_after_night(dungeon: Dungeon) -> Visit {
  make_visit(dungeon, spend_night(dungeon.layout, dungeon.keys).keys_at_dawn(), leftward)
}

fn route(visit: Visit) -> Text { names(visit.walk.steps.map(step => step.cell)) }

test "they fetch the key that the slime carried out from behind its own door" {
  visit = visit_after_night(dungeon_of("C1╶* E1─ F1╴", "sun:D1-E1 sun:F1"))
  expect route(visit) == "D1 C1 D1 E1 F1 E1 D1" and visit.snag is none
}

test "the slime has the key" {
  visit = visit_after_night(dungeon_of("C1╶ E1╴", "sun:D1-E1 sun:C1"))
  expect route(visit) == "D1 C1 D1"
  expect visit.snag == Snag { emblem: :sun, near: lobby, far: at("E1"), key: :slime }
}

test "the landlord forgot to leave the key" {
  visit = visit_after_night(dungeon_of("E1╴", "sun:D1-E1"))
  expect route(visit) == "D1" and visit.snag?.key == Place.pocket(:landlord)
}

test "a door that they can walk round doesn't leave them stuck" {
  visit = visit_after_night(dungeon_of("E1┐ E2┘ D2└", "sun:D1-E1"))
  expect route(visit) == "D1 D2 E2 E1 E2 D2 D1" and visit.snag is none
}

test "the blame goes to the door that shuts in another door's key" {
  (inner, outer) = each((Emblem.heart, Emblem.sun), (Emblem.sun, Emblem.heart))
  (near, beyond, far, halls) =
    each(("E1", "C1", "B1", "C1─* B1╶ E1─ F1╴"), ("C1", "E1", "F1", "E1─* F1╴ C1─ B1╶"))
  dungeon = dungeon_of(halls, "{inner.name}:D1-{near} {outer.name}:D1-{beyond}")
  var keys = Keys()
  keys.put(inner, :floor(at(beyond)))
  keys.put(outer, :floor(at(far)))
  expect make_visit(dungeon, keys, leftward).snag?.emblem == outer
}

// The rooms that anyone could reach with a full map, picking up keys as they go.
fn reachable(dungeon: Dungeon, keys: Keys) -> Set<Cell> {
  var rooms = Set.of([lobby])
  for _ in 0..dungeon.layout.halls.size {
    for passage in dungeon.layout.passages() {
      if dungeon.door_on(passage) is some(emblem) {
        if not (keys.place(emblem) is :floor(cell) and rooms.has(cell)) { continue }
      }

      if rooms.has(passage.first) { rooms.add(passage.second) }
      if rooms.has(passage.second) { rooms.add(passage.first) }
    }
  }

  rooms
}

test "every visit ends, and reaches all that could be reached" (
  diggings: List<Digging>,
  locks: List<Lock>,
  chests: List<u8>,
) {
  dungeon = furnished(grown(diggings), locks, chests)
  visit = make_visit(dungeon, dungeon.keys, leftward)
  expect Set.of(visit.walk.chart.rooms.keys()) == reachable(dungeon, dungeon.keys)
  expect (visit.snag is none) == (visit.walk.chart.rooms.size == dungeon.layout.halls.size)
}

test "a new hall changes nothing until they've seen it" (
  diggings: List<Digging>,
  locks: List<Lock>,
  hall: Hall,
  spot: u8,
) {
  dungeon = furnished(grown(diggings), locks, [])
  cells = all_cells().filter(cell => dungeon.layout.can_build(hall, cell))
  if cells.is_empty() { return }
  added = cells[Int(spot) % cells.size]
  var larger = copy dungeon
  expect larger.build(hall, added) and larger.leave_chest(added) == not hall.has_drain

  var plain_walk = Walk(dungeon, dungeon.keys)
  var larger_walk = Walk(larger, dungeon.keys)
  while not larger_walk.chart.has_seen(added) and not plain_walk.is_over() {
    plain_walk.advance(leftward)
    larger_walk.advance(leftward)
    expect plain_walk.latest() == larger_walk.latest()
  }
}

test "a visit to a crowded plot ends too, whatever the habit" {
  var rng = random.new(each(0..40))
  diggings = List.filled_by(34, _ => Digging {
    spot: u8(rng.below(256)),
    shape: Shape.all[rng.below(4)],
    facing: Side.all[rng.below(4)],
    has_drain: rng.chance(0.25),
  })

  locks = Emblem.all.map(emblem => Lock {
    emblem,
    door_spot: u8(rng.below(256)),
    key_spot: u8(rng.below(256)),
  })

  dungeon = furnished(grown(diggings), locks, rng.bytes(4))
  keys = spend_night(dungeon.layout, dungeon.keys).keys_at_dawn()
  visit = make_visit(dungeon, keys, habit_on(Day.all[rng.below(7)]))
  expect dungeon.layout.halls.size >= 30
  expect Set.of(visit.walk.chart.rooms.keys()) == reachable(dungeon, keys)
}
