// Where the slime, the guests and the keys are at one instant of a script.
import ../rules/dungeon { Dungeon }
import ../rules/keys { Emblem, Keys }
import ./geometry { Point, fan_out, key_on_floor, middle_of_passage }
import ./script { Beat, Script }

const guest_spacing = 21.0

pub data Instant { script: read Script, beat: read Beat, time: F64 }

pub fn Instant.new(script: Script, time: F64) -> Instant {
  Instant { script, beat: script.beats[script.beat_index(time)], time }
}

fn Instant.slime_distance(self) -> F64 {
  if @beat.actor == :slime { @beat.distance(@time) } else { @script.slime_track.length() }
}

pub fn Instant.slime_point(self) -> Point { @script.slime_track.point_at(@slime_distance()) }

// The slime's picture faces left with its underside down, which has the wall on its left.
pub fn Instant.slime_degrees(self) -> F64 {
  @script.slime_track.heading_at(@slime_distance(), 14.0) - 180.0
}

// How tall the slime is, where 1 is its usual height. It flattens itself to get under a door.
pub fn Instant.slime_height(self, dungeon: Dungeon) -> F64 {
  gaps = dungeon.doors.map((_, edge) => middle_of_passage(edge).distance_to(@slime_point()))
  (((gaps.min() else 99.0) - 18.0) / 24.0).clamp(0.3, 1.0)
}

// The leader is guest 0.
fn Instant.guest_distance(self, guest: Int) -> F64 {
  @beat.distance(@time) - F64(guest) * guest_spacing
}

pub fn Instant.guest_point(self, guest: Int) -> Point {
  distance = @guest_distance(guest)
  is_walking = @beat.from != @beat.to
  bounce = if is_walking { (distance / 9.0).sin().abs() * 3.0 } else { 0.0 }
  @script.guest_track.point_at(distance).shifted(0.0, -bounce)
}

pub fn Instant.is_facing_left(self, guest: Int) -> Bool {
  distance = @guest_distance(guest)
  @script.guest_track.point_at(distance).x < @script.guest_track.point_at(distance - 4.0).x
}

pub fn Instant.speaker_point(self) -> Point {
  if @beat.actor == :slime { @slime_point().shifted(0.0, 30.0) } else { @guest_point(0) }
}

// A key that changes hands flies across in the first part of the beat. One that's still in the
// landlord's pocket isn't on the map.
pub fn Instant.key_point(self, emblem: Emblem) -> Point? {
  from = try @resting_point(@beat.keys_before, emblem)
  to = try @resting_point(@beat.keys, emblem)
  from.toward(to, min(@beat.progress(@time) * 3.0, 1.0))
}

fn Instant.resting_point(self, keys: Keys, emblem: Emblem) -> Point? {
  match keys.place(emblem) {
    :floor(cell) => key_on_floor(keys, emblem, cell)
    :slime => {
      angle = @slime_degrees().to_radians()
      @slime_point().shifted(angle.sin() * 13.0 + fan_out(keys, emblem, 8.0), -angle.cos() * 13.0)
    }
    :pocket(:guests) => @guest_point(0).shifted(fan_out(keys, emblem, 12.0), -57.0)
    :pocket(:landlord) => none
  }
}
