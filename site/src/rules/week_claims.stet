// What `Week.play` claims of every move, by the subjects of the rules in README.md. Each is given
// the week before and after the move, and `is_made` is false if the move was refused.
part of week

// The week

// Whether two weeks have come to the same point, with the same reviews and dry runs.
pub spec fn has_same_record(a: Week, b: Week) -> Bool {
  (a.day, a.stage, a.dry_runs_left) == (b.day, b.stage, b.dry_runs_left)
    and identical(a.reports, b.reports)
}

spec fn changes_no_review(before: Week, after: Week) -> Bool {
  every i in 0..before.reports.size { identical(after.reports[i], before.reports[i]) }
}

// Building is for the evening, and takes no time.
spec fn builds_only_in_the_evening(before: Week, after: Week, move: Move, is_made: Bool) -> Bool {
  if move is :place(_) | :lift(_) {
    (before.stage == :building or not is_made) and has_same_record(after, before)
  }
}

// The landlord can always open up, and the review is of this dungeon on this day.
spec fn opens_on_any_evening(before: Week, after: Week, move: Move, is_made: Bool) -> Bool {
  if move == :open {
    is_made == (before.stage == :building)
      and if is_made {
        after.stage == :opened
          and after.day == before.day
          and identical(after.reports[Int(after.day)], open_up(before.dungeon, before.day))
      }
  }
}

// A visit is followed by an evening with all its dry runs, or on Sunday by the end of the week.
spec fn moves_on_after_a_visit(before: Week, after: Week, move: Move, is_made: Bool) -> Bool {
  if move == :move_on {
    is_made == (before.stage == :opened)
      and after.reports.size == before.reports.size
      and if is_made {
        after.stage == (if before.day == :sunday { :over } else { :building })
          and (after.stage == :over or after.dry_runs_left == dry_runs_a_day)
      }
  }
}

// Neither the slime nor the guests leave a mark, so each evening the keys are where they were left.
spec fn changes_the_dungeon_only_by_building(before: Week, after: Week, move: Move) -> Bool {
  move is :place(_) | :lift(_) or identical(after.dungeon, before.dungeon)
}

// Halls

// A hall stays as it stands unless it was built tonight.
spec fn keeps_earlier_halls(before: Week, after: Week) -> Bool {
  every cell, hall in before.dungeon.layout.halls {
    before.built_tonight.has(cell)
      or (after.dungeon.layout.halls.get(cell) == hall and not after.built_tonight.has(cell))
  }
}

// A hall goes between the hand and the plot that was chosen, and no other changes.
spec fn changes_only_the_chosen_plot(before: Week, after: Week, move: Move, is_made: Bool) -> Bool {
  every cell: Cell {
    after.dungeon.layout.halls.get(cell) == match move {
      :place(Piece { card: :hall(hall), spot }) if is_made and spot == :room(cell) => some(hall)
      :lift(Piece { card: :hall(_), spot }) if is_made and spot == :room(cell) => none
      else => before.dungeon.layout.halls.get(cell)
    }
  }
}

// A hall is tonight's from when it's built until the dungeon opens.
spec fn knows_tonights_halls(before: Week, after: Week, move: Move) -> Bool {
  every cell, _ in after.dungeon.layout.halls {
    after.built_tonight.has(cell)
      == (move != :open
        and (before.built_tonight.has(cell) or not before.dungeon.layout.halls.has(cell)))
  }
}

// No hall is lost or doubled, or comes back to the hand as another.
spec fn loses_and_doubles_no_hall(before: Week, after: Week, move: Move, is_made: Bool) -> Bool {
  match move {
    :place(Piece { card: :hall(hall), spot }) if is_made => spot is :room(cell)
      and not before.dungeon.layout.halls.has(cell)
      and any i, held in before.halls {
        held.turned_to(hall.facing) == hall and after.halls == before.halls.without(i)
      }
    :lift(Piece { card: :hall(hall), spot }) if is_made => spot is :room(cell)
      and before.dungeon.layout.halls.get(cell) == hall
      and after.halls == before.halls + [hall]
    :move_on => every i, held in before.halls { after.halls.get(i) == held }
    else => after.halls == before.halls
  }
}

// Any of tonight's halls can be picked up, unless it's the only way to another room.
spec fn lifts_any_spare_hall(before: Week, move: Move, is_made: Bool) -> Bool {
  if move is :lift(Piece { card: :hall(hall), spot: :room(cell) }) {
    is_made
      == (before.built_tonight.has(cell)
        and before.dungeon.layout.halls.get(cell) == hall
        and not before.dungeon.layout.depends_on(:room(cell)))
  }
}

// Doors, keys and chests

// A door goes where the landlord puts it. No other moves, unless a hall beside it is picked up.
spec fn moves_only_the_chosen_door(before: Week, after: Week, move: Move, is_made: Bool) -> Bool {
  every emblem: Emblem {
    hung = before.dungeon.doors.get(emblem)
    after.dungeon.doors.get(emblem) == match move {
      :place(Piece { card, spot: :passage(edge) }) if is_made and card == :door(emblem) =>
        some(edge)
      :lift(Piece { card, .. }) if is_made and card == :door(emblem) => none
      :lift(Piece { card: :hall(_), spot: :room(cell) })
        if is_made and hung is some(edge) and edge.touches(cell) => none
      else => hung
    }
  }
}

// A key goes where the landlord puts it. No other moves, unless its hall is picked up.
spec fn moves_only_the_chosen_key(before: Week, after: Week, move: Move, is_made: Bool) -> Bool {
  every emblem: Emblem {
    left = before.dungeon.keys.place(emblem)
    after.dungeon.keys.place(emblem) == match move {
      :place(Piece { card, spot: :room(cell) }) if is_made and card == :key(emblem) => :floor(cell)
      :lift(Piece { card, .. }) if is_made and card == :key(emblem) => :pocket(:landlord)
      :lift(Piece { card: :hall(_), spot: :room(cell) }) if is_made and left == :floor(cell) =>
        :pocket(:landlord)
      else => left
    }
  }
}

// A hall that's picked up takes with it its own chest, and no other.
spec fn lifts_only_a_halls_own_chest(before: Week, after: Week, move: Move, is_made: Bool) -> Bool {
  if is_made and move is :lift(Piece { card: :hall(_), spot: :room(cell) }) {
    every room: Cell {
      after.dungeon.chests.has(room) == (room != cell and before.dungeon.chests.has(room))
    }
  }
}

// Walls

// A wall goes where the landlord puts it. No other moves, unless a hall beside it is picked up.
spec fn moves_only_the_chosen_wall(before: Week, after: Week, move: Move, is_made: Bool) -> Bool {
  every edge: Edge {
    wall = Piece { card: :wall, spot: :passage(edge) }
    after.dungeon.layout.walls.has(edge) == match move {
      :place(piece) if is_made and piece == wall => true
      :lift(piece) if is_made and piece == wall => false
      :lift(Piece { card: :hall(_), spot: :room(cell) }) if is_made and edge.touches(cell) => false
      else => before.dungeon.layout.walls.has(edge)
    }
  }
}

// A wall in hand can go in any passage that has no door and that no room depends on.
spec fn walls_up_any_spare_passage(before: Week, move: Move, is_made: Bool) -> Bool {
  if before.stage == :building and move is :place(Piece { card: :wall, spot: :passage(edge) }) {
    is_made
      == (before.walls_in_hand() > 0
        and before.dungeon.door_on(edge) is none
        and before.dungeon.layout.is_passage(edge)
        and not before.dungeon.layout.depends_on(:passage(edge)))
  }
}

spec fn lifts_any_wall(before: Week, move: Move, is_made: Bool) -> Bool {
  if before.stage == :building and move is :lift(Piece { card: :wall, spot: :passage(edge) }) {
    is_made == before.dungeon.layout.walls.has(edge)
  }
}

// Dry runs

// A dry run costs a dry run, and nothing more.
spec fn charges_one_dry_run(before: Week, after: Week, move: Move, is_made: Bool) -> Bool {
  if move == :dry_run {
    is_made == (before.stage == :building and before.dry_runs_left > 0)
      and identical(after, Week { ..before, dry_runs_left: after.dry_runs_left })
      and after.dry_runs_left == before.dry_runs_left - Int(is_made)
  }
}
