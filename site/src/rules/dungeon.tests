import ./sketch { at, dungeon_of, edge }

const halls = "C1┌ C2╵* E1─ F1╴ D2╵"

test "a door needs a passage of its own" {
  var dungeon = dungeon_of(halls, "heart:D1-E1")
  expect not dungeon.hang_door(:sun, edge("E1", "D1"))
  expect not dungeon.hang_door(:sun, edge("C2", "D2"))
  expect not dungeon.hang_door(:heart, edge("E1", "F1"))
  expect dungeon.hang_door(:sun, edge("F1", "E1"))
  expect dungeon.door_on(edge("E1", "F1")) == :sun
}

test "a key or a chest needs a room that has nothing else" {
  taken = each("D1", "C2", "E1", "F1", "G5")
  var dungeon = dungeon_of(halls, "heart:E1 chest:F1")
  expect not dungeon.leave_key(:sun, at(taken)) and not dungeon.leave_chest(at(taken))
}

test "a key has to be picked up before it can be left somewhere else" {
  var dungeon = dungeon_of(halls, "heart:E1")
  expect not dungeon.leave_key(:heart, at("F1"))
  expect dungeon.lift_key(:heart) and not dungeon.lift_key(:heart)
  expect dungeon.leave_key(:heart, at("F1")) and dungeon.has_space(at("E1"))
}

test "doors and chests can be picked up, once" {
  var dungeon = dungeon_of(halls, "heart:D1-E1 chest:F1 chest:D2")
  expect dungeon.lift_door(:heart) and not dungeon.lift_door(:heart)
  expect dungeon.lift_chest(at("F1")) and not dungeon.lift_chest(at("F1"))
  expect dungeon.doors.is_empty() and dungeon.chests == [at("D2")]
}

const ring = "C1┌ C2└ D2─ E2┘ E1┐ F1╴"

test "a wall needs a passage that has no door, and that isn't the only way to a room" {
  var dungeon = dungeon_of(ring, "heart:D1-E1")
  expect not dungeon.put_up_wall(edge("D1", "E1"))
  expect not dungeon.put_up_wall(edge("D1", "D2"))
  expect not dungeon.put_up_wall(edge("E1", "F1"))
  expect not dungeon.put_up_wall(Edge { first: at("D1"), second: at("C1") })

  // The other way round is through a door whose key is nowhere, but doors are taken as open.
  expect dungeon.put_up_wall(edge("C1", "D1"))
  expect not dungeon.put_up_wall(edge("C1", "D1")) and not dungeon.put_up_wall(edge("C2", "D2"))
}

test "no door hangs where a wall stands, until the wall is picked up" {
  var dungeon = dungeon_of(ring, "wall:C1-D1")
  expect not dungeon.hang_door(:sun, edge("C1", "D1"))
  expect dungeon.lift_wall(edge("C1", "D1")) and not dungeon.lift_wall(edge("C1", "D1"))
  expect dungeon.hang_door(:sun, edge("C1", "D1"))
}

test "a hall takes with it what's in it and in its openings, and nothing else" {
  inside = each("sun:D2", "chest:D2")
  elsewhere = "heart:D1-E1 heart:C1 chest:F1"
  var dungeon = dungeon_of(ring, "{elsewhere} {inside} sun:C2-D2 wall:D2-E2")
  expect dungeon.lift_hall(at("D2")) and not dungeon.lift_hall(at("D2"))
  expect dungeon == dungeon_of("C1┌ C2└ E1┐ E2┘ F1╴", elsewhere)
}

test "a hall stays, with all that's in it, if a wall has made it the only way to a room" {
  var dungeon = dungeon_of(ring, "wall:C1-D1 sun:D2-E2 sun:D2")
  before = copy dungeon
  expect not dungeon.lift_hall(at("D2")) and dungeon == before
  expect dungeon.lift_wall(edge("C1", "D1")) and dungeon.lift_hall(at("D2"))
}
