import random
import ./dungeon { Dungeon }
import ./grid { Side, all_cells }
import ./piece { Card, Piece, movable_pieces, spots_for }
import ./sketch { at }

const lift_chest: Move = :lift(Piece { card: :chest, spot: :room(at("E1")) })

test "a refused move isn't kept, so Undo always undoes something" {
  var game = Game {}
  game.play(lift_chest)
  game.play(lift_chest)
  game.undo()
  expect game.week().dungeon.chests == [at("E1")] and not game.can_undo()
}

test "yesterday's moves can't be undone" {
  var game = Game { moves: [lift_chest, :open, :move_on] }
  game.undo()
  expect game.week().day == :tuesday and game.week().dungeon.chests.is_empty()
}

type Deed = build | build_hall | lift_hall | try_out | open_up | move_on | undo
type Deeds = List<Deed> where it.size <= 30

fn reviewed(week: Week) -> List<Dungeon> { week.reports.map(report => report.visit.walk.dungeon) }

test "Undo brings back the dungeon as it was, as far as dusk, and nothing else" (
  deal: DealNumber,
  deeds: Deeds,
) {
  var game = Game { deal }
  var this_evening = List<Week>()
  for deed in deeds {
    week = game.week()
    match deed {
      :build | :build_hall => {
        cards = week.hand().filter(held => deed == :build or held is :hall(_))
        card = cards.last_where(held => not spots_for(week.dungeon, held).is_empty()) else continue
        spot = spots_for(week.dungeon, card)[0]
        game.play(:place(Piece { card, spot }))
        if week.stage == :building { this_evening.push(week) }
      }
      :lift_hall => {
        game.play(:lift(week.tonights_halls().first() else continue))
        if game.week().dungeon != week.dungeon { this_evening.push(week) }
      }
      :try_out => game.play(:dry_run)
      :open_up => {
        game.play(:open)
        this_evening.clear()
      }
      :move_on => game.play(:move_on)
      :undo => {
        expect game.can_undo() == not this_evening.is_empty()
        game.undo()
        (undone, earlier) = (game.week(), this_evening.pop() else copy week)
        expect undone.dungeon == earlier.dungeon and undone.hand() == earlier.hand()
        expect undone.built_tonight == earlier.built_tonight
        expect reviewed(undone) == reviewed(week) and undone.dry_runs_left == week.dry_runs_left
      }
    }
  }
}

// All that the landlord can see of a dungeon, plot by plot, and then what's been put in it.
fn looks(dungeon: Dungeon) -> (List<Text>, Set<Piece>) {
  plots = all_cells().map(cell => {
    hall = dungeon.layout.halls.get(cell) else return "earth"
    doorways = Side.all.filter(side => hall.has_doorway(side)).map(side => side.name)
    "{hall.theme.name}, open {doorways.join(" ")}, drain {hall.has_drain}"
  })

  (plots, Set.of(movable_pieces(dungeon)))
}

// Picks up a piece, and puts down that card or another, turned any way and most often in its place.
fn fiddle(edit game: Game, edit rng: random.Rng) {
  week = game.week()
  pieces = if rng.chance(0.8) { week.tonights_halls() } else { movable_pieces(week.dungeon) }
  piece = rng.choice(pieces) else return
  game.play(:lift(piece))
  chosen = if rng.chance(0.8) { piece.card } else { rng.choice(game.week().hand()) else return }
  card = if chosen is :hall(hall) {
    Card.hall(hall.turned_to(Side.all[rng.below(4)]))
  } else {
    chosen
  }

  spots = spots_for(game.week().dungeon, card)
  spot = if spots.has(piece.spot) and rng.chance(0.8) {
    piece.spot
  } else {
    rng.choice(spots) else return
  }

  game.play(:place(Piece { card, spot }))
}

test "a dungeon has had a dry run just when it looks like one that was tried" (deal: DealNumber) {
  var rng = random.new(deal), game = Game { deal, moves: [:open, :move_on] }
  for card in game.week().hand() {
    spot = rng.choice(spots_for(game.week().dungeon, card)) else continue
    game.play(:place(Piece { card, spot }))
  }

  var tried = List<(List<Text>, Set<Piece>)>()
  for _ in 0..3 {
    game.play(:dry_run)
    tried.push(looks(game.week().dungeon))
    saved = json.encode(game)
    for _ in 0..8 {
      game = json.decode<Game>(saved)
      fiddle(edit game, edit rng)
      dungeon = game.week().dungeon
      expect game.has_tried(dungeon) == tried.has(looks(dungeon))
    }
  }
}

test "any saved game can be read back and played" (game: Game) {
  expect json.try_decode<Game>(json.encode(game)) == game
  expect game.week().reports.size <= 7
}

const saved_week: Str = embed "saved_week.json"

// If this fails, games that people have saved have changed: a review has other stars, or a hall
// that they built is no longer dealt, and drops out of their dungeon. Don't just update it.
test "a week that an earlier version saved still plays out the same" {
  game = json.try_decode<Game>(saved_week) else panic("the saved week can't be read")
  var week = Week(game.deal)
  for move in game.moves { expect week.play(move) }
  expect week.stage == :over and week.dungeon.layout.halls.size == 34
  expect week.reports.map(report => report.rating.total()) == [15, 14, 13, 14, 11, 14, 12]
  expect week.reports.map(report => report.tally.anticipation) == [20, 20, 31, 43, 22, 42, 33]
  expect week.reports.map(report => report.tally.shortcuts) == [12, 20, 20, 32, 44, 58, 62]
  expect week.reports.map(report => report.tally.retraced) == [2, 2, 3, 4, 3, 8, 10]
}

test "that week gains the rosette that it would have earned" {
  week = (json.try_decode<Game>(saved_week) else panic("the saved week can't be read")).week()
  expect week.reports.map(report => report.figure) == [1, 1, 15, 1, 4, 7, 1]
  expect week.reports[0].has_rosette and week.rosettes() == 1
}

// It stops on Sunday evening, with every rosette so far and all twelve walls standing.
const walled_week: Str = embed "walled_week.json"

// Walls decide stars too, so a change to a request or to where a wall may go can alter this game.
test "a saved week with walls still plays out the same" {
  game = json.try_decode<Game>(walled_week) else panic("the walled week can't be read")
  var week = Week(game.deal)
  for move in game.moves + [Move.open] { expect week.play(move) }
  expect week.dungeon.layout.halls.size == 28 and week.dungeon.layout.walls.size == 12
  expect week.reports.map(report => report.rating.total()) == [3, 6, 4, 5, 3, 4, 4]
  expect week.rosettes() == 7
}
