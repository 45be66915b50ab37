import ./piece { Piece }
import ./sketch { at }

const lift_chest: Move = :lift(Piece { card: :chest, spot: :room(at("E1")) })

test "a refused move isn't kept, so Undo always undoes something" {
  var game = Game {}
  game.play(lift_chest)
  game.play(lift_chest)
  game.undo()
  expect game.week().dungeon.chests == [at("E1")] and not game.can_undo()
}

test "yesterday's moves can't be undone" {
  var game = Game { moves: [lift_chest, :open, :move_on] }
  game.undo()
  expect game.week().day == :tuesday and game.week().dungeon.chests.is_empty()
}

test "any saved game can be read back and played" (game: Game) {
  expect json.try_decode<Game>(json.encode(game)) == game
  expect game.week().reports.size <= 7
}
