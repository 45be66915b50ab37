// What the landlord needs to know while building: who is coming, and where the keys will be.
import ../rules/calendar { Day, habit_on }
import ../rules/grid { Side }
import ../rules/keys { Place }
import ../rules/layout { Layout }
import ../rules/slime { Night }
import ../words/criteria { Criterion }
import ../words/names { capitalized, place_phrase }
import ./guests { PartyHeading }
import ./requests { TonightsRequest }
import ./sprites { KeyIcon }

table arrow(side: Side) -> Str {
  :up    => "↑"
  :right => "→"
  :down  => "↓"
  :left  => "←"
}

pub view Briefing(day: Day, layout: Layout, night: Night) {
  <section class="panel" aria-label="The next guests">
    <p class="eyebrow">"Booked for {day.title}"</p>
    <PartyHeading day={day}/>
    <p class="eyebrow">"For a rosette, they ask"</p>
    <TonightsRequest day={day} layout={layout} night={night}/>
    <p class="habit">
      "They go to the nearest new room. In a tie, they pick one with loot in sight, or else try "
      for side in habit_on(day) {
        <kbd role="img" aria-label={side.name}>{arrow(side)}</kbd>
      }
    </p>
    <p class="eyebrow">"For five stars, they want"</p>
    <dl class="hopes">
      for criterion in Criterion.all {
        <div>
          <dt>{criterion.title}</dt>
          <dd class="target">{criterion.target(day)}</dd>
          <dd class="advice">{criterion.advice}</dd>
        </div>
      }
    </dl>
  </section>
}

pub view Forecast(day: Day, night: Night) {
  <section class="panel" aria-label="The keys">
    <p class="eyebrow">"Tonight's slime forecast"</p>
    <ul class="key-list">
      for emblem in day.emblems() {
        (now, later) = (night.keys[0].place(emblem), night.keys_at_dawn().place(emblem))
        <li class.alarming={later is not :floor(_)}>
          <KeyIcon emblem={emblem}/>
          <span><b>"{capitalized(emblem.name)} key"</b>" {outlook(now, later)}"</span>
        </li>
      }
    </ul>
  </section>
}

fn outlook(now: Place, later: Place) -> Text {
  match (now, later) {
    (:floor(from), :floor(to)) if from == to => "stays at {from.name()}, off the circuit."
    (:floor(from), :floor(to)) => "goes from {from.name()} to the {to.name()} drain."
    (:floor(from), _) => "stays in the slime! No drain comes after {from.name()}."
    else => "is still {place_phrase(now)}."
  }
}
