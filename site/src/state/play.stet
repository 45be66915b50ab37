// The game that's being played, which is saved after every move.
import storage
import ../rules/deck { DealNumber }
import ../rules/game { Game }
import ../rules/week { Move }

live saved = storage.slot("game", Game {})
live best = storage.slot("best", 0)

pub live game = @saved.value
pub live week = @game.week()
pub live best_stars = @best.value

pub fn make_move(move: Move) {
  @saved.change(it => it.play(move))
  if @week.stage == :over and @week.stars() > @best_stars { @best.set(@week.stars()) }
}

pub fn start_week(deal: DealNumber) { @saved.set(Game { deal }) }

pub fn undo() { @saved.change(it => it.undo()) }
