import random
import ./sketch { at, edge, hall_like, layout_of, scattered, walled }

fn doorways(symbol: Str) -> List<Side> {
  Side.all.filter(side => hall_like(symbol).has_doorway(side))
}

test "each shape has its doorways, whichever way it faces" {
  expect doorways("╴") == [:left]
  expect doorways("─") == [:right, :left]
  expect doorways("┌") == [:right, :down]
  expect doorways("┘") == [:up, :left]
  expect doorways("├") == [:up, :right, :down]
  expect doorways("┼") == [:up, :right, :down, :left]
}

test "turning a hall turns each of its doorways with it" (hall: Hall, side: Side) {
  expect hall.turned_to(hall.facing.clockwise).has_doorway(side.clockwise) == hall.has_doorway(side)
}

test "one doorway is enough to join two halls, from either side" {
  expect layout_of("D2╵").passages() == [edge("D1", "D2")]
  expect layout_of("C1│").passages() == [edge("C1", "D1")]
}

test "two walls that touch stay walls" {
  layout = layout_of("C1┌ C2│ D2╵")
  expect layout.are_joined(at("C1"), at("C2")) and not layout.are_joined(at("C2"), at("D2"))
}

test "a hall can't be built on another, or where nobody could reach it" {
  var layout = Layout()
  expect not layout.build(hall_like("┼"), at("D1"))
  expect not layout.build(hall_like("┼"), at("C2"))
  expect not layout.build(hall_like("─"), at("D2"))
  expect layout.halls.size == 1
}

test "the plot doesn't wrap round at its edges" {
  expect at("A2").neighbor(:left) is none and at("G5").neighbor(:down) is none
  expect at("G2").neighbor(:left) == at("F2")
}

fn count_joined_to_lobby(passages: [Edge]) -> Int {
  var rooms = Set.of([lobby])
  for _ in passages {
    for Edge { first, second } in passages {
      if rooms.has(first) or rooms.has(second) { rooms.extend([first, second]) }
    }
  }

  rooms.size
}

test "walls take away just their passages, and one is refused just if it would cut a room off" {
  set_time_limit(120s)
  var rng = random.new(each(0..30))
  unwalled = scattered(8 + rng.below(27), edit rng)
  layout = walled(unwalled, rng.below(13), edit rng).layout
  passages = layout.passages()
  expect passages == unwalled.layout.passages().filter(passage => not layout.walls.has(passage))
  for passage in passages {
    rest = passages.filter(other => other != passage)
    expect layout.can_spare(passage) == (count_joined_to_lobby(rest) == layout.halls.size)
  }
}

test "the lobby can't be taken away even when it's alone, and nor can bare earth" {
  var layout = Layout()
  expect not layout.lift_hall(lobby) and not layout.lift_hall(at("C1")) and layout == Layout()
}

test "taking a hall away takes just its passages, and is refused just if it would cut a room off" {
  set_time_limit(120s)
  var rng = random.new(each(0..30))
  layout = walled(scattered(8 + rng.below(27), edit rng), rng.below(13), edit rng).layout
  for cell in layout.halls.keys().filter(cell => cell != lobby) {
    rest = layout.passages().filter(passage => not passage.touches(cell))
    cut_off = layout.halls.size - 1 - count_joined_to_lobby(rest)
    var after = copy layout
    expect layout.rooms_beyond(:room(cell)).size == cut_off
      and after.lift_hall(cell) == (cut_off == 0)
    expect if cut_off == 0 { after.passages() == rest } else { after == layout }
  }
}
