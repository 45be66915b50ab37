// A game, from Monday's first hall to Sunday's review.
import json { Json }
import ./calendar { Day }
import ./deck { DealNumber, shuffled_deck }
import ./dungeon { Dungeon }
import ./grid { Cell, Edge, lobby }
import ./hall { Hall }
import ./keys { Emblem }
import ./layout { Layout }
import ./piece { Card, Piece, pick_up, put_down }
import ./report { Report, open_up }

part week_claims

// At four halls a day, the plot still has room on Sunday.
pub const hand_size = 3
pub const larger_hand_size = hand_size + 1

// A review with this many stars brings in enough trade for one more hall in the next hand.
pub const good_review = 11

pub const dry_runs_a_day = 3
pub const walls_a_rosette = 2

pub type Move = place(Piece) | lift(Piece) | dry_run | open | move_on
Move is Json

pub type Stage = building | opened | over

pub type Week {
  pub readonly day: Day = :monday,
  pub readonly stage: Stage = :building,
  pub readonly dungeon: Dungeon,
  pub readonly halls: List<Hall> = [],
  // Where halls have been built this evening. Only those can be picked up.
  pub readonly built_tonight: Set<Cell> = Set(),
  pub readonly reports: List<Report> = [],
  pub readonly dry_runs_left: Size = dry_runs_a_day,
  deck: List<Hall>,
}
  // Each day is reviewed once.
  claim @reports.size == Int(@day) + if @stage == :building { 0 } else { 1 }
  claim every i, report in @reports { Int(report.day) == i }
  // While guests are in, the latest review is of the dungeon as it stands.
  claim if @stage != :building { identical(@reports[Int(@day)].visit.walk.dungeon, @dungeon) }
  // Tonight's halls are standing, and there are none once the dungeon has opened.
  claim every cell in @built_tonight {
    @stage == :building and cell != lobby and @dungeon.layout.halls.has(cell)
  }
  // A hall that was there for any visit still stands as it did, and isn't one of tonight's.
  claim every report in @reports {
    every cell, hall in report.visit.walk.dungeon.layout.halls {
      @dungeon.layout.halls.get(cell) == hall and not @built_tonight.has(cell)
    }
  }
  claim @dry_runs_left <= dry_runs_a_day
  // No wall stands that an earlier day's rosette didn't pay for.
  claim @dungeon.layout.walls.size <= 2 * rosettes_before(@day, @reports)
  // The deck has a full hand for each day that's to come.
  claim @deck.size >= larger_hand_size * (Int(Day.sunday) - Int(@day))

spec fn rosettes_before(day: Day, reports: [Report]) -> Int {
  reports.count(report => report.has_rosette and Int(report.day) < Int(day))
}

// Monday's hand has the extra hall too, so it always has what the first loop needs.
pub fn Week.new(number: DealNumber) -> Week {
  claim result.dry_runs_left == dry_runs_a_day and result.built_tonight.is_empty()

  var week = Week { dungeon: inherited_dungeon(), deck: shuffled_deck(number) }
  draw_up_to(edit week.halls, edit week.deck, larger_hand_size)
  week
}

// A horseshoe, two halls short of a loop. Its key is behind its own door, but the slime sees to
// that.
fn inherited_dungeon() -> Dungeon {
  (east, southeast) = (Cell { column: 4, row: 0 }, Cell { column: 4, row: 1 })
  var layout = Layout()
  _ = layout.build(
    Hall { shape: :bend, facing: :right, theme: :library },
    Cell { column: 2, row: 0 },
  )
  _ = layout.build(Hall { shape: :fork, facing: :left, theme: :cellar }, Cell { column: 2, row: 1 })
  _ = layout.build(
    Hall { shape: :bend, facing: :up, theme: :grotto, has_drain: true },
    Cell { column: 2, row: 2 },
  )
  _ = layout.build(Hall { shape: :bend, facing: :down, theme: :gallery }, east)
  _ = layout.build(Hall { shape: :fork, facing: :right, theme: :crypt }, southeast)

  var dungeon = Dungeon(layout)
  _ = dungeon.hang_door(:heart, Edge.between(lobby, east))
  _ = dungeon.leave_key(:heart, southeast)
  _ = dungeon.leave_chest(east)
  dungeon
}

fn draw_up_to(edit halls: List<Hall>, edit deck: List<Hall>, size: Size) {
  proved require size <= deck.size
  claim halls.size == max(size, old halls.size) and deck.size >= old deck.size - size
  claim every i, held in old halls { halls.get(i) == held }

  while halls.size < size {
    halls.push(deck.pop() else panic("the deck outlasts the week"))
  }
}

// Today's rosette isn't paid for until tomorrow evening.
pub fn Week.walls_in_hand(self) -> Int {
  claim result >= 0 and result + @dungeon.layout.walls.size == 2 * rosettes_before(@day, @reports)

  walls_a_rosette * @reports[..Int(@day)].count(report => report.has_rosette)
    - @dungeon.layout.walls.size
}

// Doors, keys, chests and walls are in the hand just when they've been dealt and aren't in the
// dungeon, so none can be lost or doubled. One card stands for all the walls.
pub fn Week.hand(self) -> List<Card> {
  claim result.has(:wall) == (@walls_in_hand() > 0)

  var cards = List<Card>()
  for emblem in @day.emblems() {
    if not @dungeon.doors.has(emblem) { cards.push(:door(emblem)) }
    if @dungeon.keys.place(emblem) == :pocket(:landlord) { cards.push(:key(emblem)) }
  }

  for _ in @dungeon.chests.size..@day.chests { cards.push(:chest) }
  if @walls_in_hand() > 0 { cards.push(:wall) }
  @halls.map(hall => Card.hall(hall)) + cards
}

pub fn Week.tonights_halls(self) -> List<Piece> {
  @built_tonight.map(cell => Piece { card: :hall(@dungeon.layout.halls[cell]), spot: :room(cell) })
}

pub fn Week.stars(self) -> Int { @reports.sum(report => report.rating.total()) }

pub fn Week.rosettes(self) -> Int { @reports.count(report => report.has_rosette) }

// The week's stars are settled as soon as Sunday's guests come in.
pub fn Week.final_stars(self) -> Int? {
  claim (result is not none) == (@reports.size == Day.all.size)
  claim if result is some(stars) { stars == @stars() }

  if @day == :sunday and @stage != :building { @stars() } else { none }
}

// Returns false, and does nothing, if the move isn't allowed.
pub fn Week.play(edit self, move: Move) -> Bool {
  claim terminates
  claim never panics
  claim result or identical(self, old self)

  // week_claims.stet spells these out. The headings are those of the rules in README.md.

  // The week
  claim changes_no_review(old self, self)
  claim builds_only_in_the_evening(old self, self, move, result)
  claim opens_on_any_evening(old self, self, move, result)
  claim moves_on_after_a_visit(old self, self, move, result)
  claim changes_the_dungeon_only_by_building(old self, self, move)

  // Halls
  claim keeps_earlier_halls(old self, self)
  claim changes_only_the_chosen_plot(old self, self, move, result)
  claim knows_tonights_halls(old self, self, move)
  claim loses_and_doubles_no_hall(old self, self, move, result)
  claim lifts_any_spare_hall(old self, move, result)

  // Doors, keys and chests
  claim moves_only_the_chosen_door(old self, self, move, result)
  claim moves_only_the_chosen_key(old self, self, move, result)
  claim lifts_only_a_halls_own_chest(old self, self, move, result)

  // Walls
  claim moves_only_the_chosen_wall(old self, self, move, result)
  claim walls_up_any_spare_passage(old self, move, result)
  claim lifts_any_wall(old self, move, result)

  // Dry runs
  claim charges_one_dry_run(old self, self, move, result)

  match (@stage, move) {
    (:building, :place(Piece { card: :hall(hall), spot: :room(cell) })) =>
      return @build_hall(hall, cell)
    (:building, :lift(Piece { card: :hall(hall), spot: :room(cell) })) =>
      return @lift_hall(hall, cell)
    (:building, :place(piece)) => return @hand().has(piece.card) and put_down(edit @dungeon, piece)
    (:building, :lift(piece)) => return pick_up(edit @dungeon, piece)
    (:building, :dry_run) if @dry_runs_left > 0 => @dry_runs_left -= 1
    (:building, :open) => {
      @reports.push(open_up(@dungeon, @day))
      @built_tonight.clear()
      @stage = :opened
    }
    (:opened, :move_on) => @move_on()
    else => return false
  }

  true
}

// A hall in hand can be built facing any way.
fn Week.build_hall(edit self, hall: Hall, cell: Cell) -> Bool {
  require @stage == :building

  position = @halls.find_where(held => held.turned_to(hall.facing) == hall) else return false
  if not @dungeon.build(hall, cell) { return false }
  prove every other, built in old @dungeon.layout.halls {
    other != cell and @dungeon.layout.halls.get(other) == built
  }

  _ = @halls.remove(position)
  @built_tonight.add(cell)
  true
}

fn Week.lift_hall(edit self, hall: Hall, cell: Cell) -> Bool {
  require @stage == :building

  is_tonights = @built_tonight.has(cell) and @dungeon.layout.halls.get(cell) == hall
  if not is_tonights or not @dungeon.lift_hall(cell) { return false }
  prove every other, built in old @dungeon.layout.halls {
    other == cell or @dungeon.layout.halls.get(other) == built
  }

  @built_tonight.swap_remove(cell)
  @halls.push(hall)
  true
}

fn Week.move_on(edit self) {
  require @stage == :opened

  tomorrow = @day.next() else {
    @stage = :over
    return
  }

  was_good = @reports[Int(@day)].rating.total() >= good_review
  (@day, @stage, @dry_runs_left) = (tomorrow, :building, dry_runs_a_day)
  draw_up_to(edit @halls, edit @deck, if was_good { larger_hand_size } else { hand_size })
}
