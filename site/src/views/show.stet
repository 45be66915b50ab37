// The map while the slime and then the guests are in it.
import ../rules/grid { Cell }
import ../rules/keys { Emblem }
import ../rules/layout { Layout }
import ../rules/report { Report }
import ../stage/geometry { cell_height, cell_width, corner_of, map_height, map_width }
import ../stage/poses { Instant }
import ../stage/script { Beat, Script }
import ../words/parties { guests_on }
import ./fittings { Fittings }
import ./footprints { Footprints }
import ./guests { Adventurer }
import ./rooms { Rooms }
import ./sprites { Key, Slime }

// Everything that stays still during a beat.
pub view Setting(report: Report, beat: Beat) {
  live dungeon = report.visit.walk.dungeon
  live entered = report.diary[..beat.entry_count].map(entry => entry.cell)

  <Rooms layout={@dungeon.layout}/>
  <Footprints diary={report.diary[..beat.entry_count]}/>
  <Fittings dungeon={@dungeon} unlocked={beat.unlocked} looted={@entered}/>
  if beat.actor == :guests { <Darkness layout={@dungeon.layout} entered={@entered}/> }
}

// The rooms that the guests haven't seen are dark, and those that they've only glimpsed are dim.
view Darkness(layout: Layout, entered: [Cell]) {
  for cell, _ in layout.halls key cell {
    is_seen = entered.any(room => layout.are_joined(room, cell))
    <rect
      class="shade {if entered.has(cell) { "entered" } else if is_seen { "glimpsed" } else { "unseen" }}"
      data-shade={cell.name()}
      transform={corner_of(cell).translation()}
      y="3"
      width={cell_width}
      height={cell_height}
      rx="8"
    />
  }
}

// Everything that moves from frame to frame.
pub view Cast(report: Report, script: Script, time: F64) {
  now = Instant(script, time)

  if now.beat.actor == :slime {
    <path
      class="wake"
      d={script.slime_track.path()}
      stroke-dasharray="{now.beat.distance(time)} {script.slime_track.length()}"
    />
  } else {
    for i, guest in guests_on(report.day) key i {
      <g
        data-guest={i}
        transform="{now.guest_point(i).translation()} scale({if now.is_facing_left(i) { -1 } else { 1 }} 1)"
      >
        <Adventurer guest={guest}/>
      </g>
    }
  }
  <g
    class="slime"
    transform="{now.slime_point().translation()} rotate({now.slime_degrees().round()}) scale(1 {now.slime_height(report.visit.walk.dungeon).to_fixed(2)})"
  >
    <Slime/>
  </g>
  for emblem in Emblem.all {
    point = now.key_point(emblem) else continue
    <g data-key={emblem.name} transform={point.translation()}>
      <g class="key" class.carried={now.beat.keys.place(emblem) is not :floor(_)}>
        <Key emblem={emblem}/>
      </g>
    </g>
  }
}

// A speech bubble is HTML, so that its words wrap and stay legible on a small map.
pub view Speech(script: Script, time: F64) {
  now = Instant(script, time)
  point = now.speaker_point()

  // Sliding it back by the same share of its own width keeps it on the map, and over the speaker.
  percent_across = point.x * 100.0 / map_width

  if not now.beat.remarks.is_empty() {
    <div
      class="bubble"
      class.squelchy={now.beat.actor == :slime}
      style.left="{percent_across}%"
      style.translate="{-percent_across}% -100%"
      style.top="{(point.y - 74.0) * 100.0 / map_height}%"
    >
      for i, remark in now.beat.remarks key i { <p>{remark}</p> }
    </div>
  }
}
