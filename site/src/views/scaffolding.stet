// The mark of a hall that was built this evening.
import ../rules/grid { Cell }
import ../stage/geometry { corner_of }

const poles = "M8 2V92M112 2V92M8 42 38 10M112 42 82 10"

// The striped board is what shows on a phone. It and the poles are on the masonry, so that they
// don't hide the slime's trail.
pub view Scaffolding(cell: Cell) {
  <g data-scaffolding={cell.name()} transform={corner_of(cell).translation()}>
    <path class="pole-edges" d={poles}/>
    <path class="poles" d={poles}/>
    <rect class="warning-board" x="10" y="0" width="100" height="14" rx="2"/>
    for stripe in 0..4 {
      <path class="stripe" d="M{21 + stripe * 23} 1h12l-7 12h-12z"/>
    }
  </g>
}
