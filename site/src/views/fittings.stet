// Puts a dungeon's doors, chests and walls on the map.
import ../rules/dungeon { Dungeon }
import ../rules/grid { Cell }
import ../rules/keys { Emblem }
import ../stage/geometry { alcove_in, middle_of_passage }
import ./sprites { Chest, Door, Wall }

pub view Fittings(dungeon: Dungeon, unlocked: [Emblem] = [], looted: [Cell] = []) {
  for edge in dungeon.layout.walls.keys() key edge {
    <g data-wall={edge.name()} transform={middle_of_passage(edge).translation()}>
      <Wall is_flat={edge.is_in_floor()}/>
    </g>
  }
  for cell in dungeon.chests key cell {
    <g data-chest={cell.name()} transform={alcove_in(cell).translation()}>
      <Chest is_open={looted.has(cell)}/>
    </g>
  }
  for emblem, edge in dungeon.doors {
    <g data-door={emblem.name} transform={middle_of_passage(edge).translation()}>
      <Door emblem={emblem} is_flat={edge.is_in_floor()} is_open={unlocked.has(emblem)}/>
    </g>
  }
}
