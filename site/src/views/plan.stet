// The dungeon at dusk, with a forecast of where the slime will go and where it will leave each key.
import ../rules/dungeon { Dungeon }
import ../rules/keys { Emblem, Keys }
import ../rules/slime { Night }
import ../stage/geometry { Point, fan_out, key_on_floor, top_of_stairs }
import ../stage/track { Track, crawl_along }
import ./fittings { Fittings }
import ./rooms { Rooms }
import ./sprites { Key, Slime }

const trail_inset = 4.5
const arrow_spacing = 85.0

// Its children are drawn over the rooms, and under what's in them.
pub view Plan(dungeon: Dungeon, night: Night, children: view()) {
  <Rooms layout={dungeon.layout}/>
  <Trail track={crawl_along(dungeon.layout, night.legs, trail_inset).track}/>
  <g transform={top_of_stairs.shifted(70.0, 0.0).translation()}><Slime/></g>
  children()
  <Fittings dungeon={dungeon}/>
  for emblem in Emblem.all {
    :floor(cell) = dungeon.keys.place(emblem) else continue
    start = key_on_floor(dungeon.keys, emblem, cell)
    end = landing_point(night.keys_at_dawn(), emblem)
    <g data-key={emblem.name} transform={start.translation()}><Key emblem={emblem}/></g>
    if end != start {
      <g data-forecast={emblem.name} transform={end.translation()}>
        <g class="ghost-key"><circle r="18"/><Key emblem={emblem}/></g>
      </g>
    }
  }
}

// A key that the slime keeps is shown where its circuit ends, on the grass.
fn landing_point(keys: Keys, emblem: Emblem) -> Point {
  if keys.place(emblem) is :floor(cell) { return key_on_floor(keys, emblem, cell) }
  top_of_stairs.shifted(fan_out(keys, emblem, 14.0) - 80.0, -22.0)
}

view Trail(track: Track) {
  <g class="trail">
    <path class="smear" d={track.path()}/>
    for i in 1..(track.length() / arrow_spacing).to_int_clamped(0, 1000) {
      distance = F64(i) * arrow_spacing
      <path
        class="arrow"
        d="M-4-4.5 5 0-4 4.5z"
        transform="{track.point_at(distance).translation()} rotate({track.heading_at(distance, 1.0).round()})"
      />
    }
  </g>
}
