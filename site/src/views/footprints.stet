// Marks on the map that explain a review: where the guests went, and what stopped them.
import ../rules/blame { Snag }
import ../rules/diary { Entry }
import ../rules/grid { Edge }
import ../stage/geometry { corner_of, footing_in, middle_of_passage }
import ../stage/poses { Instant }
import ../stage/script { Script }

type Tread = fresh | shortcut | retraced

// A passage that was walked twice has two lines, side by side.
pub view Footprints(diary: [Entry]) {
  for i in 1..diary.size {
    tread = tread_of(diary[i])
    (aside, height) = if tread == :retraced { (5.0, -14.0) } else { (-3.0, -6.0) }
    from = footing_in(diary[i - 1].cell).shifted(aside, height)
    to = footing_in(diary[i].cell).shifted(aside, height)
    <path class="edging" d="M{from.x} {from.y}L{to.x} {to.y}"/>
    <path class="tread {tread.name}" d="M{from.x} {from.y}L{to.x} {to.y}"/>
  }
  for i, entry in diary key i {
    if diary[..i].any(earlier => earlier.cell == entry.cell) { continue }
    <g
      class="step"
      data-step={entry.cell.name()}
      transform={corner_of(entry.cell).shifted(25.0, 27.0).translation()}
    >
      <circle r="11"/>
      <text y="4.5">{i}</text>
    </g>
  }
}

fn tread_of(entry: Entry) -> Tread {
  if entry.is_retraced { return :retraced }
  if entry.events.any(event => event is :shortcut(_, _)) { :shortcut } else { :fresh }
}

// Rings the door and the key that a stuck visit blames.
pub view Culprits(snag: Snag, script: Script) {
  door = middle_of_passage(Edge.between(snag.near, snag.far))

  <g class="culprit" transform={door.translation()}><circle r="29"/></g>
  if Instant(script, script.duration()).key_point(snag.emblem) is some(point) {
    <g class="culprit" transform={point.translation()}><circle r="29"/></g>
  }
}

pub view Legend() {
  <ul class="legend" aria-label="The marks on the map">
    <li><i class="fresh"></i>"New ground"</li>
    <li><i class="shortcut"></i>"Shortcut"</li>
    <li><i class="retraced"></i>"Retraced"</li>
    <li>"A room's number is the step on which they first came in."</li>
  </ul>
}
