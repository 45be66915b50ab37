// Going from an evening to its visit, on to the next evening, or to a new week. Each of these
// changes the saved game, and also the held card or the playback.
import ../rules/deck { DealNumber }
import ./builder
import ./play
import ./playback

pub fn let_guests_in() {
  builder.let_go()
  if play.make_move(:open) { playback.show_new_visit() }
}

pub fn move_on() {
  playback.skip()
  play.make_move(:move_on)
}

// Returns false if the tab was behind.
pub fn start_week(deal: DealNumber) -> Bool {
  playback.skip()
  builder.let_go()
  play.start_week(deal)
}
