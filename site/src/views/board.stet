// The map, with whatever is going on in it.
import ../stage/geometry { map_height, map_width }
import ../state/builder
import ../state/dry_run
import ../state/play
import ../state/playback
import ./footprints { Culprits, Footprints }
import ./landscape { Hour, Landscape }
import ./plan { Plan }
import ./rooms { RoomPaints }
import ./scaffolding { Scaffolding }
import ./show { Cast, Setting, Speech }
import ./spots { Spots }

live hour: Hour = match playback.beat?.actor {
  none => :dusk
  some(:slime) => :night
  some(:guests) => :day
}

pub view Board() {
  <div id="board" class="board">
    <svg
      viewBox="0 0 {map_width} {map_height}"
      role="img"
      aria-label="A cutaway map of the dungeon"
    >
      <RoomPaints/>
      <Landscape hour={@hour}/>
      if play.is_building {
        <Plan dungeon={builder.preview} night={builder.night}>
          for cell in play.week.built_tonight.keys() key cell { <Scaffolding cell={cell}/> }

          // The clerk's footprints could run through a wall that's only being held there.
          has_same_walls = builder.preview.layout.walls == play.week.dungeon.layout.walls
          if has_same_walls and dry_run.report is some(report) {
            <Footprints diary={report.diary}/>
          }
        </Plan>
      } else if playback.report is some(report) {
        if playback.beat is some(beat) { <Setting report={report} beat={beat}/> }
        if playback.script is some(script) {
          <Cast report={report} script={script} time={playback.time}/>
          if playback.is_at_end and report.visit.snag is some(snag) {
            <Culprits snag={snag} script={script}/>
          }
        }
      }
    </svg>
    if play.is_building {
      <Spots/>
      if play.week.day == :monday {
        <p class="greeting">"I eat keys, and spit them out at the next drain."</p>
      }
    } else if playback.script is some(script) {
      <Speech script={script} time={playback.time}/>
    }
  </div>
}
