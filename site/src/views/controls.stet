// The controls for watching a day.
import icons { Icon }
import ../state/playback
import ./footprints { Legend }
import ./pressing_again { is_repeat }

// The slider counts in tenths of a second, and its last stop is always the end.
fn tenths(seconds: F64) -> Int { (seconds * 10.0).ceil().to_int_clamped(0, 1_000_000) }

pub view Controls() {
  <div id="controls" class="controls">
    <button id="play" class="play" on.click={playback.play_or_pause()}>
      if playback.is_at_end {
        <Icon name={icons.rotate_ccw}/>"Watch again"
      } else if playback.is_playing {
        <Icon name={icons.pause}/>"Pause"
      } else {
        <Icon name={icons.play}/>"Play"
      }
    </button>
    <input
      type="range"
      aria-label="Time"
      min="0"
      max={tenths(playback.duration)}
      value={tenths(playback.time)}
      on.input={playback.wind_to(F64(value) / 10.0)}
    />
    <button aria-pressed={playback.is_fast} on.click={playback.switch_speed()}>
      <Icon name={icons.fast_forward}/>"Fast"
    </button>
    // This appears where "Open the dungeon" was, so it could get the end of a double click.
    <button disabled={playback.is_at_end} on.click={if not is_repeat(event) { playback.skip() }}>
      <Icon name={icons.skip_forward}/>"Skip"
    </button>
    <p class="sr-only" role="status">
      if playback.is_at_end {
        "The review is in."
      } else {
        {playback.beat?.remarks.join(" ") else ""}
      }
    </p>
    <div class="below"><Legend/></div>
  </div>
}
