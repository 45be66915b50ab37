import random
import ./chart { Habit }
import ./dungeon { Dungeon }
import ./grid { Edge, Side, lobby }
import ./keys { Emblem, Keys, Place }
import ./report { open_up }
import ./sketch { at, dungeon_of, reachable, scattered, walled }
import ./visit { Visit, make_visit }

const leftward: Habit = [:left, :down, :right, :up]

test "the blame goes to the door that shuts in another door's key" {
  (inner, outer) = each((Emblem.heart, Emblem.sun), (Emblem.sun, Emblem.heart))
  (near, beyond, far, halls) =
    each(("E1", "C1", "B1", "C1─* B1╶ E1─ F1╴"), ("C1", "E1", "F1", "E1─* F1╴ C1─ B1╶"))
  dungeon = dungeon_of(halls, "{inner.name}:D1-{near} {outer.name}:D1-{beyond}")
  var keys = Keys()
  keys.put(inner, :floor(at(beyond)))
  keys.put(outer, :floor(at(far)))
  expect make_visit(dungeon, keys, leftward).snag?.emblem == outer
}

fn blamed(halls: Str, furniture: Str) -> Emblem? {
  open_up(dungeon_of(halls, furniture), :thursday).visit.snag?.emblem
}

// The heart door leads to a dead end, and the sun and moon doors to the two ends of one loop.
const loop_and_spur = "E1╴ C1┌* C2└ D2┘"
const three_doors = "heart:D1-E1 sun:D1-C1 moon:D1-D2"

test "of two doors that guard the same rooms, the one whose key isn't in them is blamed" {
  expect blamed(loop_and_spur, "sun:D1-C1 moon:D1-D2 sun:C2") == :moon
  expect blamed(loop_and_spur, "sun:D1-C1 moon:D1-D2 moon:C2") == :sun
}

test "a door isn't blamed for a key that two other doors shut in with their own" {
  // The slime takes all three keys to the drain in the loop.
  expect blamed(loop_and_spur, "{three_doors} heart:E1 sun:C2 moon:D2") == :moon
}

test "a door isn't blamed for a key that's behind one of two doors which shut in each other's" {
  dungeon = dungeon_of("E1╴ C1╶ D2╵", three_doors)
  var keys = Keys()
  keys.put(:heart, :floor(at("C1")))
  keys.put(:moon, :floor(at("C1")))
  keys.put(:sun, :floor(at("D2")))

  // The sun and the moon hold up as much as each other, and the moon door is found first.
  expect make_visit(dungeon, keys, leftward).snag?.emblem == :moon
}

test "a door that shuts in a key is blamed before one that doesn't, and else the first met" {
  // Thursday's guests try the left before the right.
  (halls, doors) = ("C1─ B1╶ E1─ F1╴*", "heart:E1-F1 sun:B1-C1")
  expect blamed(halls, doors) == :sun
  expect blamed(halls, "{doors} sun:E1") == :heart
}

// The doors that stop the guests, with a room that they can reach on just one side.
fn doors_in_the_way(dungeon: Dungeon, keys: Keys) -> List<Emblem> {
  rooms = reachable(dungeon, keys)
  Emblem.all.filter(
    emblem => dungeon.doors.get(emblem) is some(door)
      and rooms.has(door.first) != rooms.has(door.second)
  )
}

// Takes just one door off its hinges, sends the guests in again, and sees which of the other doors
// that were in their way they come out with the key of.
fn freed_by(take dungeon: Dungeon, keys: Keys, lifted: Emblem) -> List<Emblem> {
  others = doors_in_the_way(dungeon, keys).filter(emblem => emblem != lifted)
  expect dungeon.lift_door(lifted)
  keys_at_end = make_visit(dungeon, keys, leftward).walk.latest().keys
  others.filter(emblem => keys_at_end.guests_have(emblem))
}

// The step on which they first stood at a door, and how far clockwise from up it was.
fn when_met(visit: Visit, emblem: Emblem) -> (Int, Int) {
  door = visit.walk.dungeon.doors[emblem]
  for now, step in visit.walk.steps {
    for turns, side in [Side.up, :right, :down, :left] {
      if step.cell.neighbor(side) is some(next) and Edge.between(step.cell, next) == door {
        return (now, turns)
      }
    }
  }

  panic("they never came to the {emblem.name} door")
}

fn expect_fair_blame(dungeon: Dungeon, keys: Keys) {
  doors = doors_in_the_way(dungeon, keys)
  visit = make_visit(dungeon, keys, leftward)
  culprit = visit.snag?.emblem
  expect (culprit is none) == doors.is_empty()
  emblem = culprit else return
  expect doors.has(emblem)
  freed = freed_by(dungeon, keys, emblem)
  for other in doors {
    rival = freed_by(dungeon, keys, other)
    expect freed.size >= rival.size
    if freed.size == rival.size { expect when_met(visit, emblem) <= when_met(visit, other) }

    // The landlord is never sent to a door that's only waiting for another.
    if rival.has(emblem) { expect freed.has(other) }
  }
}

test "the blame is fair wherever four keys are" {
  set_time_limit(120s)

  // Either all four doors can stop them, or the star door is out of sight and cuts the loop in two.
  dungeon = dungeon_of(
    "E1─ F1╴ C1┌ C2└ D2┘ E2╵",
    each("heart:E1-F1 sun:D1-C1 moon:D1-D2 star:E1-E2", "{three_doors} star:C1-C2"),
  )

  places = [Place.slime] + ["F1", "E2", "C1", "D2"].map(name => Place.floor(at(name)))
  for number in 0..places.size.pow(4) {
    var keys = Keys()
    for i, emblem in Emblem.all { keys.put(emblem, places[number / places.size.pow(i) % 5]) }
    expect_fair_blame(dungeon, keys)
  }
}

fn expect_fair_blame_when_drawn(seed: u16, wall_count: Int = 0) {
  var rng = random.new(seed)
  var dungeon = walled(Dungeon(scattered(4 + rng.below(12), edit rng).layout), wall_count, edit rng)
  var keys = Keys()

  // Doors near the lobby are the likeliest to stop the guests at the same time.
  passages = dungeon.layout.passages().sorted_by(door => not door.touches(lobby))
  rooms = dungeon.layout.halls.keys()[1..]
  for i, emblem in rng.sample(Emblem.all, min(4, passages.size)) {
    _ = dungeon.hang_door(emblem, passages[i + rng.below(2) * rng.below(passages.size - i)])
    keys.put(emblem, :floor(rooms[rng.below(rooms.size)]))
  }

  expect_fair_blame(dungeon, keys)
}

test "the blame is fair in drawn dungeons" (seed: u16) { expect_fair_blame_when_drawn(seed) }

test "the blame is fair in a drawn dungeon that has fewer passages than doors" {
  expect_fair_blame_when_drawn(14245)
}

test "the blame is fair in drawn dungeons that have walls" (seed: u16) {
  expect_fair_blame_when_drawn(seed, wall_count: 2)
}

test "a door doesn't shut in a key that's on the other side of a wall" {
  // Without the wall, both doors lead to both keys, and the tie goes to the heart door.
  dungeon = dungeon_of("C1┌ C2└ D2─ E2┘ E1┐", "heart:D1-E1 sun:D1-C1 wall:D2-E2")
  var keys = Keys()
  keys.put(:heart, :floor(at("C2")))
  keys.put(:sun, :floor(at("D2")))
  expect make_visit(dungeon, keys, leftward).snag?.emblem == :sun
}
