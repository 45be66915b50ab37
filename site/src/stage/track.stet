// The lines that the slime and the guests move along.
import ../rules/grid { Side }
import ../rules/layout { Layout }
import ../rules/slime { Leg }
import ./geometry {
  Point, ceiling, corner_of, floor, left_wall, lintel, right_wall, shaft_left, shaft_right,
  top_of_stairs,
}

// `distance` is how far along the track the point is.
data Waypoint { point: Point, distance: F64 }

pub type Track { waypoints: List<Waypoint> } where waypoints.size > 0

pub fn Track.new(start: Point) -> Track {
  Track { waypoints: [Waypoint { point: start, distance: 0.0 }] }
}

fn Track.end(self) -> Waypoint { @waypoints[@waypoints.size - 1] }

pub fn Track.length(self) -> F64 { @end().distance }

pub fn Track.go_to(edit self, point: Point) {
  gap = @end().point.distance_to(point)
  if gap > 0.0 {
    @waypoints.push(Waypoint { point, distance: @length() + gap })
  }
}

// A distance that's off either end gives that end.
pub fn Track.point_at(self, distance: F64) -> Point {
  next = @waypoints.partition_point(waypoint => waypoint.distance <= distance)
  if next == 0 { return @waypoints[0].point }
  (from, to) = (@waypoints[next - 1], @waypoints.get(next) else return @end().point)
  from.point.toward(to.point, (distance - from.distance) / (to.distance - from.distance))
}

// Degrees clockwise from facing right. It's taken over a short stretch, which rounds the corners.
pub fn Track.heading_at(self, distance: F64, reach: F64) -> F64 {
  (behind, ahead) = (@point_at(distance - reach), @point_at(distance + reach))
  (ahead.y - behind.y).atan2(ahead.x - behind.x).to_degrees()
}

pub fn Track.path(self) -> Text {
  "M" + @waypoints.map(waypoint => "{waypoint.point.x} {waypoint.point.y}").join("L")
}

// Going clockwise round a room, you come to a side's opening, then its far edge, then a corner.
data RoomSide { before_opening: Point, after_opening: Point, corner: Point }

fn room_side(side: Side, inset: F64) -> RoomSide {
  (left, right) = (left_wall + inset, right_wall - inset)
  (top, bottom) = (ceiling + inset, floor - inset)
  (near, far, arch) = (shaft_left + inset, shaft_right - inset, lintel + inset)
  (before, after, corner) = match side {
    :up => ((near, top), (far, top), (right, top))
    :right => ((right, arch), (right, bottom), (right, bottom))
    :down => ((far, bottom), (near, bottom), (left, bottom))
    :left => ((left, bottom), (left, arch), (left, top))
  }

  RoomSide { before_opening: point(before), after_opening: point(after), corner: point(corner) }
}

fn point(pair: (F64, F64)) -> Point { Point { x: pair.0, y: pair.1 } }

// `midpoints[i]` is how far along the track the slime is when it's halfway through its ith leg.
pub data Crawl { track: Track, midpoints: List<F64> }

// The slime's way from the grass, round the walls and back, keeping `inset` away from them.
pub fn crawl_along(layout: Layout, legs: [Leg], inset: F64) -> Crawl {
  half_shaft = (shaft_right - shaft_left) / 2.0 - inset
  var track = Track(top_of_stairs.shifted(70.0, -inset))
  var midpoints = List<F64>()
  track.go_to(top_of_stairs.shifted(half_shaft, -inset))
  for leg in legs {
    midpoints.push(follow_walls(edit track, leg, leg.exit(layout), inset))
  }

  track.go_to(top_of_stairs.shifted(-half_shaft, -inset))
  track.go_to(top_of_stairs.shifted(-70.0, -inset))
  Crawl { track, midpoints }
}

// Returns the distance at which the leg is half done.
fn follow_walls(edit track: Track, leg: Leg, exit: Side, inset: F64) -> F64 {
  Point { x, y } = corner_of(leg.cell)
  track.go_to(room_side(leg.entry, inset).after_opening.shifted(x, y))
  start = track.length()
  var side = leg.entry
  loop {
    track.go_to(room_side(side, inset).corner.shifted(x, y))
    side = side.clockwise
    if side == exit { break }
  }

  track.go_to(room_side(exit, inset).before_opening.shifted(x, y))
  (start + track.length()) / 2.0
}
