import ./rules/week { Week }
import ./stage/geometry { map_height, map_width }
import ./views/landscape { Landscape }
import ./views/plan { Plan }
import ./views/rooms { RoomPaints }

var week = Week(1)

view Page() {
  <main>
    <svg viewBox="0 0 {map_width} {map_height}" role="img" aria-label="The dungeon">
      <RoomPaints/>
      <Landscape hour={:dusk}/>
      <Plan dungeon={@week.dungeon}/>
    </svg>
  </main>
}
