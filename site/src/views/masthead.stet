// The title, and the week's stars so far.
import ../rules/calendar { Day }
import ../state/play
import ./sprites { SlimeIcon }

pub view Masthead() {
  <header class="masthead">
    <h1><SlimeIcon/>"The Slime Has the Key"</h1>
    <ol class="days" aria-label="The week">
      for day in Day.all {
        <li aria-current={if day == play.week.day { "date" } else { none }}>
          <span>{day.title[..3]}</span>
          <b>
            if play.week.reports.get(Int(day)) is some(report) {
              "{report.rating.total()}★"
            } else {
              "·"
            }
          </b>
        </li>
      }
    </ol>
  </header>
}
