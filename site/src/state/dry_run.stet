// The desk clerk can walk the dungeon as the next guests would, a few times each evening.
import ../rules/report { open_up }
import ./builder
import ./play

// A dry run is shown for the rest of the evening, whenever the dungeon is as it was then.
pub live report = if play.game.has_tried(play.week.dungeon) {
  some(open_up(play.week.dungeon, play.week.day))
} else {
  none
}

pub live is_available = play.week.dry_runs_left > 0 and @report is none

pub fn start() {
  if not @is_available { return }
  builder.let_go()
  play.make_move(:dry_run)
}
