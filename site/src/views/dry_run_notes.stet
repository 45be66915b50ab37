// What the desk clerk found on a dry run.
import ../rules/report { Report }
import ../words/reviews { explanation }
import ./score { Score }
import ./requests { Outcome }

pub view DryRunNotes(report: Report) {
  <section class="panel notes" aria-label="The dry run" role="status">
    <p class="eyebrow">"Dry run: {report.rating.total()} of 15 stars"</p>
    if report.visit.snag is some(snag) {
      <p class="warning-note">"Stuck! {explanation(snag)}"</p>
    } else {
      <Score tally={report.tally} day={report.day}/>
    }
    <Outcome report={report}/>
  </section>
}
