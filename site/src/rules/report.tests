import ./sketch { dungeon_of, names }

test "each day's guests follow their own habit" {
  dungeon = dungeon_of("C1╶ E1╴ D2╵")
  routes = Day.all[..3].map(day => names(open_up(dungeon, day).diary.map(entry => entry.cell)))
  expect routes == ["D1 C1 D1 D2 D1 E1 D1", "D1 D2 D1 C1 D1 E1 D1", "D1 E1 D1 D2 D1 C1 D1"]
}
