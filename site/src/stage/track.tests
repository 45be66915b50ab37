import ../rules/sketch { Digging, grown, layout_of }
import ../rules/slime { circuit }

test "a track is followed by distance, and stops at its ends" {
  var track = Track(point((0.0, 0.0)))
  track.go_to(point((10.0, 0.0)))
  track.go_to(point((10.0, 20.0)))
  expect track.point_at(15.0) == point((10.0, 5.0)) and track.heading_at(15.0, 1.0) == 90.0
  expect track.point_at(-1.0) == point((0.0, 0.0)) and track.point_at(99.0) == point((10.0, 20.0))
}

test "the slime goes down the right of the shaft, round the lobby and up the left" {
  layout = layout_of("")
  expect crawl_along(layout, circuit(layout), 0.0).track.path()
    == "M520 112L464 112L464 126L499 126L499 200L401 200L401 126L436 126L436 112L380 112"
}

test "the slime never cuts across a room" (diggings: List<Digging>) {
  layout = grown(diggings)
  points = crawl_along(layout, circuit(layout), 4.0).track.waypoints.map(waypoint => waypoint.point)
  for i in 1..points.size {
    expect points[i].x == points[i - 1].x or points[i].y == points[i - 1].y
  }
}
