// What's beside the map while a day is being watched: where each key is, and the score so far.
import ../rules/rating { tally_of }
import ../rules/report { Report }
import ../stage/script { Beat }
import ../words/names { capitalized, place_phrase }
import ./score { Score }
import ./guests { PartyHeading }
import ./sprites { KeyIcon }

pub view Commentary(report: Report, beat: Beat) {
  live so_far = tally_of(report.diary[..beat.entry_count])

  <section class="panel" aria-label="The keys">
    <p class="eyebrow">
      if beat.actor == :slime {
        "Night: the slime does its round"
      } else {
        "Morning: the guests explore"
      }
    </p>
    <ul class="key-list">
      for emblem in report.day.emblems() {
        <li>
          <KeyIcon emblem={emblem}/>
          <span>
            <b>"{capitalized(emblem.name)} key"</b>" is {place_phrase(beat.keys.place(emblem))}."
          </span>
        </li>
      }
    </ul>
  </section>
  <section class="panel" aria-label="The score so far">
    <PartyHeading day={report.day}/>
    <Score tally={@so_far} day={report.day}/>
  </section>
}
