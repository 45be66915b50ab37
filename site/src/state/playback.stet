// Watching the day that has just been played out. The review is settled before any of it is shown.
import ../stage/script { Script }
import ./play

const fast_rate = 3.0

pub live report = if play.is_building { none } else { play.week.reports.last() }
pub live script = @report.map(report => Script(report))
pub live duration = @script?.duration() else 0.0

// This is none at the end, which is where a reload or another tab finds it.
var position: F64? = none
var wants_to_play = false
pub var is_fast = false

pub live time = min(@position else @duration, @duration)
pub live is_at_end = @time >= @duration
pub live is_playing = @wants_to_play and not @is_at_end

live beat_index = @script?.beat_index(@time) else 0
pub live beat = @script?.beats.get(@beat_index)

task roll {
  run while @is_playing

  var last_frame = await Window.next_frame()
  loop {
    now = await Window.next_frame()

    // A hidden tab gets no frames, so a long gap counts as a short one.
    seconds = min(now - last_frame, 100.0) / 1000.0
    last_frame = now
    go_to(@time + seconds * if @is_fast { fast_rate } else { 1.0 })
  }
}

// A place in one visit means nothing in the next.
task follow_other_tabs {
  restart on play.outside_changes

  skip()
}

fn go_to(seconds: F64) {
  @position = if seconds < @duration { seconds } else { none }
}

// With reduced motion, the visit stays at its end until it's asked for.
pub fn show_new_visit() {
  bring_into_view()
  if not Window.matches_media("(prefers-reduced-motion: reduce)") { start_over() }
}

// The map comes last, so that it's the controls' legend that's left out if they don't both fit.
fn bring_into_view() {
  Window.scroll_into_view("controls")
  Window.scroll_into_view("board")
}

fn start_over() { (@position, @wants_to_play) = (0.0, true) }

pub fn play_or_pause() {
  if @is_at_end {
    bring_into_view()
    start_over()
  } else {
    @wants_to_play = not @wants_to_play
  }
}

pub fn wind_to(seconds: F64) {
  @wants_to_play = false
  go_to(seconds)
}

pub fn skip() { @position = none }

pub fn switch_speed() { @is_fast = not @is_fast }
