// The mark of a hall that was built this evening.
import ../rules/grid { Cell }
import ../stage/geometry { corner_of }

const poles = "M8 2V92M112 2V92M8 42 38 10M112 42 82 10"

// The striped boards are what show on a phone. They and the poles are on the masonry, so that they
// don't hide the slime's trail, and the gap between them is for a doorway in the ceiling.
pub view Scaffolding(cell: Cell) {
  <g data-scaffolding={cell.name()} transform={corner_of(cell).translation()}>
    <path class="pole-edges" d={poles}/>
    <path class="poles" d={poles}/>
    for left in [4, 75] {
      <rect class="warning-board" x={left} y="-1" width="41" height="16" rx="2"/>
      <path class="stripes" d="M{left + 11} 0h9l-7 14h-9zm18 0h9l-7 14h-9z"/>
    }
  </g>
}
