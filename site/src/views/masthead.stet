// The title, and each day's stars and rosette so far, which open its page of the guest book.
import icons { Icon }
import ../rules/calendar { Day }
import ../rules/report { Report }
import ../state/play
import ../state/playback
import ./ending { ask_for_new_week }
import ./help { Help }
import ./pressing_again { Dialog }
import ./requests { RequestsDialog }
import ./review { Review }
import ./sprites { RosetteIcon, SlimeIcon }

// The latest review is held back while its visit is being watched.
fn published_report(day: Day) -> Report? {
  if day == play.week.day and not playback.is_at_end { return none }
  play.week.reports.get(Int(day))
}

pub view Masthead() {
  var being_read: Report? = none
  var shows_requests = false
  var shows_help = false

  <header class="masthead">
    <h1><SlimeIcon/>"The Slime Has the Key"</h1>
    <nav class="days" aria-label="The guest book">
      for day in Day.all {
        stars = published_report(day)?.rating.total()
        has_rosette = published_report(day)?.has_rosette else false
        <button
          class="plain"
          aria-label={
            if stars is some(total) {
              "{day.title}: {total} stars{if has_rosette { " and a rosette" } else { "" }}"
            } else {
              "{day.title}: no review yet"
            }
          }
          aria-current={if day == play.week.day { "date" } else { none }}
          disabled={stars is none}
          on.click={@being_read = published_report(day)}
        >
          <span>{day.title[..3]}</span>
          <b>
            if stars is some(total) { "{total}★" } else { "·" }
            if has_rosette { <RosetteIcon/> }
          </b>
        </button>
      }
    </nav>
    <div class="menu">
      <button class="ghost" aria-label="The week's requests" on.click={@shows_requests = true}>
        <Icon name={icons.award}/><span class="wide-only">"Requests"</span>
      </button>
      <button class="ghost" aria-label="How to play" on.click={@shows_help = true}>
        <Icon name={icons.book_open}/><span class="wide-only">"How to play"</span>
      </button>
      <button class="ghost" aria-label="New week" on.click={ask_for_new_week()}>
        <Icon name={icons.shovel}/><span class="wide-only">"New week"</span>
      </button>
    </div>
  </header>
  if @shows_requests { <RequestsDialog on.close={@shows_requests = false}/> }
  if @shows_help { <Help on.close={@shows_help = false}/> }
  if @being_read is some(report) {
    <Dialog class="guest-book" aria-label="The guest book" on.close={@being_read = none}>
      <Review report={report}/>
      <button on.click={@being_read = none}>"Close"</button>
    </Dialog>
  }
}
