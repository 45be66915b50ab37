// What's beside the map, which depends on the time of day.
import icons { Icon }
import ../rules/report { Report }
import ../rules/week { good_review, hand_size, larger_hand_size, walls_a_rosette }
import ../state/builder
import ../state/days
import ../state/dry_run
import ../state/play
import ../state/playback
import ../words/names { in_words }
import ./briefing { Briefing, Forecast }
import ./commentary { Commentary }
import ./dry_run_notes { DryRunNotes }
import ./ending { Ending }
import ./review { Review }

pub view Sidebar() {
  <aside>
    if play.is_building {
      if dry_run.report is some(report) { <DryRunNotes report={report}/> }
      <Forecast day={play.week.day} night={builder.night}/>
      <Briefing day={play.week.day} layout={builder.preview.layout} night={builder.night}/>
    } else if (playback.report, playback.beat) is (some(report), some(beat)) {
      if not playback.is_at_end {
        <Commentary report={report} beat={beat}/>
      } else if play.week.stage == :over {
        <Ending/>
      } else {
        <Review report={report}/>
        <div class="onward"><Onward report={report}/></div>
      }
    }
  </aside>
}

view Onward(report: Report) {
  <button
    class="primary"
    on.click={
      days.move_on()
      if play.is_building { Window.focus("spots") }
    }
  >
    if report.day.next() is some(tomorrow) {
      "Build for {tomorrow.title}"
    } else {
      "See the Guide's verdict"
    }
    <Icon name={icons.arrow_right}/>
  </button>
  if report.day.next() is not none {
    <p class="footnote">
      if report.rating.total() >= good_review {
        "Word gets around! Your next hand has {in_words(larger_hand_size)} halls, not {in_words(hand_size)}."
      } else {
        "A review of {good_review} stars or more earns an extra hall."
      }
    </p>
    if report.has_rosette {
      <p class="footnote">"The rosette adds {walls_a_rosette} walls to your next hand."</p>
    }
  }
}
