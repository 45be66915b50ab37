// The parties' requests: tonight's, how one went, and the whole week's.
import ../rules/calendar { Day, request_on }
import ../rules/layout { Layout }
import ../rules/report { Report }
import ../rules/slime { Night }
import ../words/parties { party_name }
import ../words/requests { measure_name, outcome, progress, wish }
import ./pressing_again { Dialog }
import ./sprites { RosetteIcon }

pub view TonightsRequest(day: Day, layout: Layout, night: Night) {
  live request = request_on(day)
  live figure = @request.measure.figure(layout, night)

  <div class="request">
    <p class="wish">"“{wish(day)}”"</p>
    <p class="measure">{measure_name(@request.measure)}</p>
    <p class="so-far" class.met={@figure >= @request.wanted}>{progress(day, @figure)}</p>
  </div>
}

pub view Outcome(report: Report) {
  <p class="outcome">
    if report.has_rosette { <RosetteIcon/> }
    <span>{outcome(report)}</span>
  </p>
}

pub view WeeksRequests() {
  <ol class="requests">
    for day in Day.all {
      <li class="request">
        <p class="eyebrow">"{day.title}: {party_name(day)}"</p>
        <p class="wish">"“{wish(day)}”"</p>
        <p class="measure">{measure_name(request_on(day).measure)}</p>
        <p class="wanted">"{request_on(day).wanted} or more"</p>
      </li>
    }
  </ol>
}

pub view RequestsDialog(on.close) {
  <Dialog class="bookings" aria-label="The week's requests" on.close={on.close()}>
    <header>
      <h2>"The week's requests"</h2>
      <button on.click={on.close()}>"Close"</button>
    </header>
    <WeeksRequests/>
  </Dialog>
}
