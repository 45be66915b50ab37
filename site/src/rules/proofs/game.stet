// Why Undo changes no review.
part of game

spec fn keeps_record(start: Week, moves: [Move], fewer: [Move]) -> Bool {
  if can_be_replayed(start, moves) and can_be_replayed(start, fewer) {
    has_same_record(replayed(start, fewer), replayed(start, moves))
  }
}

// Leaving out a change to the dungeon does nothing else, since a dry run doesn't depend on it.
proof fn record_survives(start: Week, moves: [Move], position: Int) {
  require is_latest_change(moves, position)
  claim keeps_record(start, moves, moves.without(position))
  decreases moves.size

  spec earlier = moves[..moves.size - 1]
  if position < earlier.size { record_survives(start, earlier, position) }
}
