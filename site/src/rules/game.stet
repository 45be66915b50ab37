// A game as it's saved: the deal, the moves and the evening's dry runs. All else is worked out by
// playing the moves again, so no saved text can put the dungeon in a state that the rules forbid.
import json { Json }
import ./deck { DealNumber }
import ./dungeon { Dungeon }
import ./piece { Piece, all_pieces, are_alike }
import ./week { Move, Week, has_same_record }

part proofs/game

// `tried` has the dungeons that have had a dry run this evening. The moves can't say which those
// are, since Undo takes a change out from before a dry run.
pub data Game { deal: DealNumber = 1, moves: List<Move> = [], tried: List<Set<Piece>> = [] }
Game is Json

fn after(take week: Week, move: Move) -> Week {
  claim terminates
  claim never panics

  _ = week.play(move)
  week
}

spec fn replayed(start: Week, moves: [Move]) -> Week {
  last = moves.last() else return start
  after(replayed(start, moves[..moves.size - 1]), last)
}

// A proof has to be told that there was memory enough for each move.
spec fn can_be_replayed(start: Week, moves: [Move]) -> Bool {
  last = moves.last() else return true
  earlier = moves[..moves.size - 1]
  can_be_replayed(start, earlier) and after(replayed(start, earlier), last) returns _
}

pub fn Game.week(self) -> Week {
  claim can_be_replayed(Week(@deal), @moves) and identical(result, replayed(Week(@deal), @moves))

  var week = Week(@deal)
  for at, move in @moves {
    invariant can_be_replayed(Week(@deal), @moves[..at])
      and identical(week, replayed(Week(@deal), @moves[..at]))

    week = after(week, move)
  }

  week
}

// A move that isn't allowed is left out.
pub fn Game.play(edit self, move: Move) {
  // What's saved gives the week that the move gives.
  claim identical(@week(), after((old self).week(), move))

  // Each dry run that's paid for is of the dungeon as it stands, and is kept until the guests come.
  claim match (move, @moves.size > old @moves.size) {
    (:dry_run, true) => @tried == old @tried + [all_pieces((old self).week().dungeon)]
    (:open, true) => @tried.is_empty()
    else => @tried == old @tried
  }

  var week = @week()
  if not week.play(move) { return }
  @moves.push(move)
  if move == :dry_run { @tried.push(all_pieces(week.dungeon)) }
  if move == :open { @tried.clear() }
}

pub fn Game.has_tried(self, dungeon: Dungeon) -> Bool {
  @tried.any(pieces => are_alike(pieces, all_pieces(dungeon)))
}

// The position of this evening's latest change to the dungeon.
fn Game.last_change(self) -> Int? {
  position = try @moves.find_last_where(move => move != :dry_run)
  if @moves[position] is :place(_) | :lift(_) { position } else { none }
}

// Whether a move changed the dungeon, and only dry runs have come after it.
spec fn is_latest_change(moves: [Move], position: Int) -> Bool {
  moves.get(position) is some(:place(_) | :lift(_))
    and every i in position + 1..moves.size { moves[i] == :dry_run }
}

pub fn Game.can_undo(self) -> Bool {
  claim result == any i in 0..@moves.size { is_latest_change(@moves, i) }

  @last_change() is not none
}

pub fn Game.undo(edit self) {
  // Undo can't wipe out a review, or win back a dry run, or lose what one showed.
  claim @moves.count(move => move == :open) == old @moves.count(move => move == :open)
  claim @moves.count(move => move == :dry_run) == old @moves.count(move => move == :dry_run)
  claim identical(@tried, old @tried)

  // Nor can it change a review. Played again, the game comes to the same day with the same reviews.
  claim if Week(old @deal) returns _ and @week() returns undone and (old self).week() returns week {
    has_same_record(undone, week)
  }

  // It takes back this evening's latest change if there is one, and otherwise does nothing.
  claim @deal == old @deal and ((old self).can_undo() or @moves == old @moves)
  claim every i in 0..(old @moves.size) {
    if is_latest_change(old @moves, i) { @moves == (old @moves).without(i) }
  }

  position = @last_change() else return
  prove every start: Week { keeps_record(start, @moves, @moves.without(position)) } by {
    record_survives(start, @moves, position)
  }

  _ = @moves.remove(position)
}
