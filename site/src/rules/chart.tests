import ./sketch { at, names }

const leftward: Habit = [:left, :down, :right, :up]
const rightward: Habit = [:right, :down, :left, :up]

fn way(side: Side, to: Str, door: Emblem? = none, is_tempting: Bool = false) -> Way {
  Way { side, to: at(to), door, is_tempting }
}

fn chosen(rooms: [(Str, List<Way>)], here: Str, habit: Habit, pocket: [Emblem] = []) -> Text {
  chart = Chart { rooms: Map.of(rooms, ((name, ways)) => (at(name), ways)) }
  route = chart.choose_route(at(here), pocket, habit) else return "nowhere"
  names(route.map(step => step.to))
}

test "habit decides between two rooms that are alike" {
  ways: List<Way> = [way(:right, "E1"), way(:left, "C1")]
  expect chosen([("D1", ways)], "D1", leftward) == "C1"
  expect chosen([("D1", ways)], "D1", rightward) == "E1"
}

test "something that glints beats habit" {
  ways: List<Way> = [way(:right, "E1", is_tempting: true), way(:left, "C1")]
  expect chosen([("D1", ways)], "D1", leftward) == "E1"
}

test "a nearer room beats something that glints" {
  rooms: List<(Str, List<Way>)> = [
    ("D1", [way(:right, "E1", is_tempting: true), way(:left, "C1")]),
    ("C1", [way(:right, "D1"), way(:down, "C2")]),
  ]

  expect chosen(rooms, "C1", rightward) == "C2"
}

test "they go back to a locked door once they have its key, and otherwise go home" {
  rooms: List<(Str, List<Way>)> = [
    ("D1", [way(:right, "E1", door: :sun), way(:left, "C1")]),
    ("C1", [way(:right, "D1")]),
  ]

  expect chosen(rooms, "C1", leftward, pocket: [:sun]) == "D1 E1"
  expect chosen(rooms, "C1", leftward, pocket: [:moon]) == "D1"
  expect chosen(rooms, "D1", leftward, pocket: [:moon]) == "nowhere"
}
