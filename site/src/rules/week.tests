import ./deck { last_deal }
import ./grid { Side }
import ./hall { Shape }
import ./piece { movable_pieces, spots_for }
import ./rating { Tally }
import ./sketch { at, edge, names }
import ./slime { circuit }

fn build(edit week: Week, shape: Shape, facing: Side, cell: Str) -> Bool {
  hall = week.halls.first_where(held => held.shape == shape) else return false
  week.play(:place(Piece { card: :hall(hall.turned_to(facing)), spot: :room(at(cell)) }))
}

test "the inherited dungeon can be finished, but pleases nobody" {
  var week = Week(1)
  expect week.play(:open) and week.reports[0].visit.snag is none

  // D1 C1 C2 C3 C2 C1 D1 E1 E2 E1 D1, with the door and the chest both reached on step seven.
  expect week.reports[0].tally == Tally { anticipation: 14, steps: 10, retraced: 5 }
  expect week.play(:move_on) and week.halls.size == 4
}

test "after a poor review, the hand is only made up to three halls" {
  var week = Week(1)
  expect build(edit week, :straight, :right, "B2") and build(edit week, :bend, :right, "A2")
  expect week.play(:open) and week.stars() < good_review
  expect week.play(:move_on) and week.halls.size == 3
}

test "every deal can close Monday's loop, which earns an extra hall" (number: DealNumber) {
  var week = Week(number)
  expect build(edit week, :straight, :right, "D3") and build(edit week, :bend, :left, "E3")
  expect week.halls.size == 2 and week.play(:open) and week.stars() == 15
  expect week.play(:move_on) and week.halls.size == 4
}

test "a card that hasn't been dealt can't be played" {
  var week = Week(1)
  expect not week.play(:place(Piece { card: :door(:sun), spot: :passage(edge("C1", "D1")) }))
  expect not week.play(:place(Piece { card: :chest, spot: :room(at("C1")) }))
  expect build(edit week, :straight, :up, "D2") and not build(edit week, :straight, :up, "D3")
}

fn wall(a: Str, b: Str) -> Piece { Piece { card: :wall, spot: :passage(edge(a, b)) } }

test "a wall has to be earned on an earlier day, and can be picked up only where it stands" {
  var week = Week(1)
  expect build(edit week, :straight, :right, "D3") and build(edit week, :bend, :left, "E3")
  expect build(edit week, :fork, :up, "D2") and build(edit week, :bend, :right, "B2")
  expect not week.play(:place(wall("C1", "C2")))
  expect week.play(:open) and week.rosettes() == 1 and week.walls_in_hand() == 0
  expect week.play(:move_on) and week.walls_in_hand() == 2
  expect week.play(:place(wall("C1", "C2"))) and week.play(:place(wall("D3", "E3")))

  // There's a place for a third, but no wall for it until one is picked up.
  expect week.dungeon.can_take_wall(edge("D2", "E2")) and not week.play(:place(wall("D2", "E2")))
  expect not week.play(:lift(wall("D2", "E2"))) and week.play(:lift(wall("C1", "C2")))
  expect week.play(:place(wall("D2", "E2")))
}

test "nothing moves while guests are in, and the week ends after Sunday" {
  var week = Week(1)
  for day in Day.all {
    expect week.day == day and not week.play(:move_on) and week.play(:open)
    expect not week.play(:open) and not week.play(:lift(movable_pieces(week.dungeon)[0]))
    expect week.play(:move_on)
  }

  expect week.stage == :over and not week.play(:open) and week.reports.size == 7
}

fn standing_hall(week: Week, cell: Cell) -> Piece {
  Piece { card: :hall(week.dungeon.layout.halls[cell]), spot: :room(cell) }
}

fn lift_hall(edit week: Week, cell: Str) -> Bool { week.play(:lift(standing_hall(week, at(cell)))) }

fn slime_route(week: Week) -> Text { names(circuit(week.dungeon.layout).map(leg => leg.cell)) }

test "the first hall of the loop can be moved, and the slime's circuit follows" {
  var week = Week(1)
  expect build(edit week, :straight, :right, "D3") and build(edit week, :bend, :left, "E3")
  expect lift_hall(edit week, "D3") and week.halls.size == 3
  expect slime_route(week) == "D1 E1 E2 E3 E2 E1 D1 C1 C2 C3 C2 C1 D1"
  expect build(edit week, :straight, :right, "D2")
  expect slime_route(week) == "D1 E1 E2 E3 E2 D2 C2 C3 C2 C1 D1"
}

test "a hall can't be picked up as another, or once guests have come" {
  var week = Week(1)
  expect build(edit week, :straight, :right, "D3")
  hall = week.dungeon.layout.halls[at("D3")]
  for other in [hall.turned_to(:up), Hall { ..hall, has_drain: true }] {
    expect not week.play(:lift(Piece { card: :hall(other), spot: :room(at("D3")) }))
  }

  expect week.play(:open) and not lift_hall(edit week, "D3")
  expect week.play(:move_on) and not lift_hall(edit week, "D3") and not lift_hall(edit week, "C3")
}

type Whim = place(card: u8, spot: u8, facing: Side) | lift(piece: u8) | lift_hall(age: u8) | end_day

fn indulge(edit week: Week, whim: Whim) {
  (hand, pieces) = (week.hand(), movable_pieces(week.dungeon))
  match whim {
    :place(position, spot, facing) if not hand.is_empty() => {
      held = hand[Int(position) % hand.size]
      card = if held is :hall(hall) { Card.hall(hall.turned_to(facing)) } else { held }
      spots = spots_for(week.dungeon, card)
      if spots.is_empty() { return }
      expect week.play(:place(Piece { card, spot: spots[Int(spot) % spots.size] }))
    }
    :lift(piece) if not pieces.is_empty() =>
      expect week.play(:lift(pieces[Int(piece) % pieces.size]))
    :lift_hall(age) => {
      // It's one of the five latest, so it's often tonight's and sometimes not.
      cell = week.dungeon.layout.halls.keys().reversed()[Int(age) % 5]
      is_free =
        week.built_tonight.has(cell) and week.dungeon.layout.rooms_beyond(:room(cell)).is_empty()
      expect week.play(:lift(standing_hall(week, cell))) == is_free
    }
    else => expect week.play(:open) and week.play(:move_on)
  }
}

test "whatever is played, each door, key, chest and wall is in the hand or the dungeon" (
  number: DealNumber,
  whims: List<Whim>,
) {
  var week = Week(number)
  for whim in whims {
    if week.stage == :over { return }
    indulge(edit week, whim)
    cards = week.hand() + movable_pieces(week.dungeon).map(piece => piece.card)
    expect cards.count(card => card == :chest) == week.day.chests
    expect cards.count(card => card is :door(_)) == week.day.locks
    for emblem in week.day.emblems() { expect cards.count(card => card == :key(emblem)) == 1 }
    rosettes = week.reports.count(report => report.has_rosette and Int(report.day) < Int(week.day))
    standing = movable_pieces(week.dungeon).count(piece => piece.card == :wall)
    expect standing + week.walls_in_hand() == 2 * rosettes and standing <= 2 * rosettes
    expect week.hand().count(card => card == :wall) == Int(standing < 2 * rosettes)
  }
}

// Every hall of the game, wherever it is and however it's turned.
fn all_halls(week: Week) -> List<Text> {
  halls = week.deck + week.halls + week.dungeon.layout.halls.values()
  halls.map(hall => "{hall.shape.name} {hall.theme.name} {hall.has_drain}").sorted()
}

test "whatever is played, no hall is lost or doubled, and those that stood at dusk don't move" (
  number: DealNumber,
  whims: List<Whim>,
) {
  var week = Week(number)
  var at_dusk = copy week.dungeon.layout.halls
  for whim in whims {
    if week.stage == :over { return }
    reviews = week.reports.size
    indulge(edit week, whim)
    standing = week.dungeon.layout.halls
    expect at_dusk.all((cell, hall) => standing.get(cell) == hall)
    if week.reports.size > reviews { at_dusk = copy standing }
    expect week.built_tonight == Set.of(standing.keys().filter(cell => not at_dusk.has(cell)))
    expect all_halls(week) == all_halls(Week(number))
  }
}

test "every deal there is can be set up, with a bend, a straight, a fork and a drain in each four" {
  set_time_limit(120s)
  for number in 1..=last_deal {
    week = Week(number)
    expect week.halls.size == 4
    for four in (week.deck + week.halls).chunks(4) {
      expect [Shape.bend, :straight, :fork].all(shape => four.any(hall => hall.shape == shape))
      expect four.count(hall => hall.has_drain) == 1
    }
  }
}
