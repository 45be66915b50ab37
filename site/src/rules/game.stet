// A game as it's saved: the deal and the moves. All else is worked out by playing them again, so no
// saved text can put the dungeon in a state that the rules don't allow.
import json { Json }
import ./deck { DealNumber }
import ./week { Move, Week }

pub data Game { deal: DealNumber = 1, moves: List<Move> = [] }
Game is Json

pub fn Game.week(self) -> Week {
  var week = Week(@deal)
  for move in @moves { _ = week.play(move) }
  week
}

// A move that isn't allowed is left out.
pub fn Game.play(edit self, move: Move) {
  var week = @week()
  if week.play(move) { @moves.push(move) }
}

pub fn Game.can_undo(self) -> Bool { @moves.last() is some(:place(_) | :lift(_)) }

pub fn Game.undo(edit self) {
  // Undo never reaches back past an opening, so it can't wipe out a review.
  claim @moves.count(move => move == :open) == old @moves.count(move => move == :open)

  if @can_undo() { _ = @moves.pop() }
}
