// A page of the guest book.
import ../rules/blame { Snag }
import ../rules/report { Report }
import ../words/criteria { Criterion }
import ../words/reviews { comment, explanation, quotation }
import ./guests { PartyHeading }
import ./requests { Outcome }
import ./sprites { KeyIcon }

pub view Review(report: Report) {
  <article class="review" aria-label="{report.day.title}'s review">
    <p class="dateline">
      <span>"{report.day.title}'s review"</span>
      <b class="total">"{report.rating.total()} of 15 stars"</b>
    </p>
    <PartyHeading day={report.day}/>
    <blockquote>"“{quotation(report)}”"</blockquote>
    if report.visit.snag is some(snag) { <Blame snag={snag}/> } else { <Marks report={report}/> }
    <Outcome report={report}/>
  </article>
}

view Blame(snag: Snag) {
  <div class="blame">
    <KeyIcon emblem={snag.emblem}/>
    <p>{explanation(snag)}</p>
  </div>
  <p class="comment">
    "A visit that gets stuck earns only one star of each five. You can move doors and keys between visits."
  </p>
}

view Marks(report: Report) {
  for criterion in Criterion.all {
    stars = criterion.stars(report.rating)
    <div class="mark">
      <h3>{criterion.title}</h3>
      <span class="stars" role="img" aria-label="{stars} of 5 stars">
        <span class="earned">{"★".repeat(stars)}</span>{"☆".repeat(5 - stars)}
      </span>
      <p class="figure">{criterion.figure(report.tally, report.day)}</p>
      <p class="comment">{comment(report, criterion)}</p>
    </div>
  }
}
