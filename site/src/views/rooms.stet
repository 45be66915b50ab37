// The cutaway. All the masonry is drawn first and all the insides over it, so the walls join up.
import ../rules/grid { Cell, Side }
import ../rules/hall { Hall }
import ../rules/layout { Layout }
import ../rules/slime { is_open }
import ../stage/geometry { corner_of, room_outline, top_of_stairs }
import ./furnishings { Furnishings, wall_color }

fn open_sides(layout: Layout, cell: Cell) -> List<Side> {
  Side.all.filter(side => is_open(layout, cell, side))
}

// The doorways that another hall could still be built against.
fn spare_sides(layout: Layout, cell: Cell, hall: Hall) -> List<Side> {
  Side.all.filter(side => {
    hall.has_doorway(side) and cell.neighbor(side) is some(next) and not layout.halls.has(next)
  })
}

pub view Rooms(layout: Layout) {
  for cell, hall in layout.halls key cell {
    <g transform={corner_of(cell).translation()}>
      <Masonry sides={open_sides(layout, cell) + spare_sides(layout, cell, hall)}/>
    </g>
  }
  for cell, hall in layout.halls key cell {
    <g class="room" data-cell={cell.name()} transform={corner_of(cell).translation()}>
      <Interior hall={hall} sides={open_sides(layout, cell)}/>
      for side in spare_sides(layout, cell, hall) { <BoardedDoorway side={side}/> }
    </g>
  }
  <g transform={top_of_stairs.translation()}>
    <path d="M-14-10h28V0h-28z" fill="#17121c"/>
    <path class="ladder" d="M-7-18V0M7-18V0M-7-15H7M-7-5H7"/>
  </g>
}

pub view Masonry(sides: [Side]) {
  <path class="mortar" d={room_outline(sides)}/>
  <path class="stones" d={room_outline(sides)}/>
}

pub view Interior(hall: Hall, sides: [Side]) {
  <path class="inside" d={room_outline(sides)} fill={wall_color(hall.theme)}/>
  <path d={room_outline(sides)} fill="url(#bricks)"/>
  <ellipse cx="72" cy="48" rx="42" ry="36" fill="url(#torchlight)"/>
  <path d="M91 42v-9" stroke="#2a1c16" stroke-width="3"/>
  <path d="M91 22q6 8 3 11h-6q-3-3 3-11" fill="#ffc861"/>
  <g class="furnishings"><Furnishings theme={hall.theme}/></g>
  if sides.has(:up) {
    <path
      class="ladder"
      d="M53 0v88m14 0V0M53 5h14m-14 10h14m-14 10h14m-14 10h14m-14 10h14m-14 10h14m-14 10h14m-14 10h14"
    />
  }
  if sides.has(:down) {
    <path class="ladder" d="M53 80v20m14 0V80M53 85h14m-14 10h14"/>
  }
  if hall.has_drain { <Drain/> }
}

view Drain() {
  <g class="drain">
    <path d="M76 88V74a15 15 0 0 1 30 0v14z" fill="#0f1f18" stroke="#8fe06a" stroke-width="2.5"/>
    <path d="M83 62v26m8-29v29m8-26v26" stroke="#5c8a6a" stroke-width="2"/>
    <path d="M74 87h34v4q-3 0-4 4t-4 0-7-3-5 5-5-1-9-5z" fill="#8fe06a"/>
  </g>
}

view BoardedDoorway(side: Side) {
  <g class="boarded">
    match side {
      :up => <path d="M46 -3h28v17H46z"/>
      :right => <path d="M109 44h14v44h-14z"/>
      :down => <path d="M46 88h28v15H46z"/>
      :left => <path d="M-3 44h14v44H-3z"/>
    }
    match side {
      :up => <path class="planks" d="M44 11l32-2M44 3l32 2"/>
      :right => <path class="planks" d="M112 42l2 48m6-48-1 48"/>
      :down => <path class="planks" d="M44 91l32 1M44 99l32-2"/>
      :left => <path class="planks" d="M8 42l-2 48M0 42l1 48"/>
    }
  </g>
}

// The paints that rooms are filled with. Every SVG on the page shares them.
pub view RoomPaints() {
  <defs>
    <pattern id="bricks" width="30" height="20" patternUnits="userSpaceOnUse">
      <path d="M0 0.5h30M0 10.5h30M8 0v10m15 0v10" fill="none" stroke="#00000024"/>
    </pattern>
    <radialGradient id="torchlight" fx="0.72" fy="0.25">
      <stop offset="0" stop-color="#ffc861" stop-opacity="0.42"/>
      <stop offset="1" stop-color="#ffc861" stop-opacity="0"/>
    </radialGradient>
  </defs>
}
