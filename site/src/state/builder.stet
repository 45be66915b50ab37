// The card that the landlord is holding, and the spot that it's being held over.
import widgets/toasts
import ../rules/dungeon { Dungeon }
import ../rules/grid { Side, Spot }
import ../rules/hall { Hall }
import ../rules/piece { Card, Piece, put_down, spots_for }
import ../rules/slime { spend_night }
import ../words/hints { why_hall_stays }
import ./play

// `hand` is the hand that the card was taken from. If that changes, even in another tab, the card
// is no longer held.
data Grip { hand: List<Card>, position: Int, card: Card }

var last_grip: Grip? = none
var pointed_at: Spot? = none

// The plot that a hall has just been picked up from. The mouse is still over it, so a preview there
// would look as if nothing had happened. There's none until the mouse leaves or the hall is turned.
var vacated: Spot? = none

pub live hand = if play.is_building { play.week.hand() } else { List<Card>() }

live grip = if @last_grip?.hand == @hand { @last_grip } else { none }
pub live held = @grip?.card
pub live held_position = @grip?.position

// The spots that the held card fits, the way up that it's being held.
pub live fitting_spots = if @held is some(card) {
  spots_for(play.week.dungeon, card)
} else {
  List<Spot>()
}

// Those, and for a hall the spots that it would fit if it were turned.
pub live offered_spots = match @held {
  some(:hall(hall)) => spots_for(play.week.dungeon, :hall(Hall { ..hall, shape: :crossing }))
  else => @fitting_spots
}

// The dungeon as it would be if the held card were put down where it's being held.
pub live preview =
  previewed(play.week.dungeon, @held, if @pointed_at == @vacated { none } else { @pointed_at })

// The night that would follow, which the trail, the forecast and the request all show.
pub live night = spend_night(@preview.layout, @preview.keys)

fn previewed(take dungeon: Dungeon, card: Card?, spot: Spot?) -> Dungeon {
  if (card, spot) is (some(placed), some(there)) {
    _ = put_down(edit dungeon, Piece { card: placed, spot: there })
  }

  dungeon
}

// Choosing a hall that's already held turns it, and choosing any other held card lets go of it.
pub fn choose(position: Int) {
  card = @hand.get(position) else return
  if @held_position != position {
    @last_grip = Grip { hand: @hand, position, card }
    point_at(none)
  } else if card is :hall(_) {
    turn()
  } else {
    let_go()
  }
}

pub fn let_go() { (@last_grip, @pointed_at, @vacated) = (none, none, none) }

pub fn turn() {
  if @grip is some(grip) and grip.card is :hall(hall) {
    @last_grip = Grip { ..grip, card: :hall(hall.turned_to(hall.facing.clockwise)) }
    @vacated = none
  }
}

pub fn point_at(spot: Spot?) {
  @pointed_at = spot
  if spot != @vacated { @vacated = none }
}

// A hall that doesn't fit is turned until it does, so that the landlord sees it before it's built.
pub fn use_spot(spot: Spot) {
  card = @held else return
  if @fitting_spots.has(spot) {
    play.make_move(:place(Piece { card, spot }))
    let_go()
    return
  }

  @pointed_at = spot
  for _ in Side.all {
    if not @fitting_spots.has(spot) { turn() }
  }
}

pub fn lift(piece: Piece, is_by_pointer: Bool) {
  if why_hall_stays(play.week, piece) is some(reason) {
    toasts.show(reason)
    return
  }

  let_go()
  if not play.make_move(:lift(piece)) { return }
  choose(@hand.find(piece.card) else panic("what's picked up goes to the hand"))
  if is_by_pointer and piece.card is :hall(_) { @vacated = piece.spot }
}

pub fn undo() {
  let_go()
  play.undo()
}
