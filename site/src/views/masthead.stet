// The title, and the week's stars so far.
import ../rules/calendar { Day }
import ../state/play
import ../state/playback
import ./sprites { SlimeIcon }

// The day's stars are held back until it has been watched to the end.
live known_count = play.week.reports.size - if playback.is_at_end { 0 } else { 1 }
live ratings = play.week.reports[..@known_count].map(report => report.rating)

pub view Masthead() {
  <header class="masthead">
    <h1><SlimeIcon/>"The Slime Has the Key"</h1>
    <ol class="days" aria-label="The week">
      for day in Day.all {
        <li aria-current={if day == play.week.day { "date" } else { none }}>
          <span>{day.title[..3]}</span>
          <b>
            if @ratings.get(Int(day)) is some(rating) { "{rating.total()}★" } else { "·" }
          </b>
        </li>
      }
    </ol>
  </header>
}
