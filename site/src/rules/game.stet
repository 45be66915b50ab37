// A game as it's saved: the deal and the moves. All else is worked out by playing them again, so no
// saved text can put the dungeon in a state that the rules don't allow.
import json { Json }
import ./deck { DealNumber }
import ./week { Move, Week }

pub data Game { deal: DealNumber = 1, moves: List<Move> = [] }
Game is Json

pub fn Game.week(self) -> Week {
  var week = Week(@deal)
  for move in @moves { _ = week.play(move) }
  week
}

// A move that isn't allowed is left out.
pub fn Game.play(edit self, move: Move) {
  var week = @week()
  if week.play(move) { @moves.push(move) }
}

// The position of this evening's latest change to the dungeon.
fn Game.last_change(self) -> Int? {
  position = try @moves.find_last_where(move => move != :dry_run)
  if @moves[position] is :place(_) | :lift(_) { position } else { none }
}

pub fn Game.can_undo(self) -> Bool { @last_change() is not none }

pub fn Game.undo(edit self) {
  // Undo can't wipe out a review, or win back a dry run.
  claim @moves.count(move => move == :open) == old @moves.count(move => move == :open)
  claim @moves.count(move => move == :dry_run) == old @moves.count(move => move == :dry_run)

  _ = @moves.remove(@last_change() else return)
}
