// The desk clerk can walk the dungeon as the next guests would, a few times each evening.
import ../rules/report { Report, open_up }
import ./builder
import ./play

var latest: Report? = none

// A dry run is only shown beside the very dungeon, and the day, that it was made for.
pub live report = if @latest is some(run) and is_current(run) { @latest } else { none }

fn is_current(run: Report) -> Bool {
  play.week.stage == :building
    and run.day == play.week.day
    and run.visit.walk.dungeon == play.week.dungeon
}

pub live is_available = play.week.dry_runs_left > 0 and @report is none

pub fn start() {
  if not @is_available { return }
  builder.let_go()
  play.make_move(:dry_run)
  @latest = open_up(play.week.dungeon, play.week.day)
}

pub fn forget() { @latest = none }
