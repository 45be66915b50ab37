// The game that's being played, which is saved after every move.
import storage
import ../rules/game { Game }
import ../rules/week { Move }

live saved = storage.slot("game", Game {})

pub live game = @saved.value
pub live week = @game.week()

pub fn make_move(move: Move) { @saved.change(it => it.play(move)) }

pub fn undo() { @saved.change(it => it.undo()) }
