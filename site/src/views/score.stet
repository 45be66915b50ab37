// A score so far, as a short list of its three figures.
import ../rules/calendar { Day }
import ../rules/rating { Tally }
import ../words/criteria { Criterion }

pub view Score(tally: Tally, day: Day) {
  <dl class="running">
    for criterion in Criterion.all {
      <div><dt>{criterion.title}</dt><dd>{criterion.figure(tally, day)}</dd></div>
    }
  </dl>
}
