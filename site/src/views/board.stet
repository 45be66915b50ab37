// The map, with whatever is going on in it.
import ../stage/geometry { map_height, map_width }
import ../state/builder
import ./landscape { Landscape }
import ./plan { Plan }
import ./rooms { RoomPaints }
import ./spots { Spots }

pub view Board() {
  <div class="board">
    <svg
      viewBox="0 0 {map_width} {map_height}"
      role="img"
      aria-label="A cutaway map of the dungeon"
    >
      <RoomPaints/>
      <Landscape hour={:dusk}/>
      <Plan dungeon={builder.preview}/>
    </svg>
    <Spots/>
  </div>
}
