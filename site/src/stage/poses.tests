import random
import ../rules/calendar { Day }
import ../rules/grid { Cell }
import ../rules/report { open_up }
import ../rules/sketch { scattered }
import ./geometry { cell_height, cell_width, corner_of }

fn is_inside(point: Point, cell: Cell) -> Bool {
  corner = corner_of(cell)
  0.0 < point.x - corner.x < cell_width and 0.0 < point.y - corner.y < cell_height
}

// Each beat that takes any time, just before it ends. By then a key that changed hands has landed.
fn settled_times(script: Script) -> List<F64> {
  script.beats.filter(beat => beat.end > beat.start).map(beat => beat.end - 0.000001)
}

test "each key is drawn where it is, and never hides another" (seed: u16, day: Day) {
  var rng = random.new(seed)
  script = Script(open_up(scattered(4 + rng.below(12), edit rng), day))
  for time in settled_times(script) {
    now = Instant(script, time)
    var drawn = List<Point>()
    for emblem in Emblem.all {
      place = now.beat.keys.place(emblem)
      expect (now.key_point(emblem) is none) == (place == :pocket(:landlord))
      point = now.key_point(emblem) else continue
      match place {
        :floor(cell) => expect is_inside(point, cell)
        :slime => expect point.distance_to(now.slime_point()) < 26.0
        :pocket(_) => expect point.distance_to(now.guest_point(0)) < 60.0
      }

      expect drawn.all(other => other.distance_to(point) > 1.0)
      drawn.push(point)
    }
  }
}

test "whoever moves a key is drawn in the room where it lay or lands" (seed: u16, day: Day) {
  var rng = random.new(seed)
  script = Script(open_up(scattered(4 + rng.below(12), edit rng), day))
  for time in settled_times(script) {
    now = Instant(script, time)
    mover = if now.beat.actor == :slime { now.slime_point() } else { now.guest_point(0) }
    for emblem in Emblem.all {
      (before, after) = (now.beat.keys_before.place(emblem), now.beat.keys.place(emblem))
      if before == after { continue }
      expect [before, after].any(place => place is :floor(cell) and is_inside(mover, cell))
    }
  }
}
