// The three figures of a tally, as a short list.
import ../rules/calendar { Day }
import ../rules/rating { Tally }
import ../words/criteria { Criterion }

pub view Figures(tally: Tally, day: Day) {
  <dl class="running">
    for criterion in Criterion.all {
      <div><dt>{criterion.title}</dt><dd>{criterion.figure(tally, day)}</dd></div>
    }
  </dl>
}
