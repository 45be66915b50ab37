// The game that's being played, which is saved after every move.
import storage
import widgets/toasts
import ../rules/deck { DealNumber }
import ../rules/game { Game }
import ../rules/week { Move }

// How often another tab has changed the game.
pub var outside_changes = 0

live saved = storage.slot("game", Game {}, on.outside_change: @outside_changes += 1)
live best = storage.slot("best", 0)

pub live game = @saved.value
pub live week = @game.week()
pub live is_building = @week.stage == :building
pub live best_stars = @best.value

// This is the only way that the saved game changes. A tab that the browser has frozen misses what's
// played in another, and then it catches up, changes nothing and returns false.
fn change_game(make_change: pure fn(edit Game)) -> Bool {
  shown = copy @game
  is_current = @saved.change(it => {
    if it != shown { return false }
    make_change(edit it)
    true
  })

  if not is_current {
    toasts.show("The game had moved on in another tab. This is how it stands.")
  }

  is_current
}

// These return false if the tab was behind.

pub fn make_move(move: Move) -> ignorable Bool {
  if not change_game(it => it.play(move)) { return false }
  if @week.final_stars() is some(stars) { @best.change(it => it = max(it, stars)) }
  true
}

pub fn start_week(deal: DealNumber) -> Bool { change_game(it => it = Game { deal }) }

pub fn undo() -> ignorable Bool { change_game(it => it.undo()) }
