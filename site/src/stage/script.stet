// A day's report, laid out in time so that it can be watched, paused and wound back.
import ../rules/diary { Entry }
import ../rules/keys { Emblem, Keys }
import ../rules/report { Report }
import ../words/remarks { farewell, remark_on, slime_remark }
import ./geometry { footing_in, top_of_stairs }
import ./track { Crawl, Track, crawl_along }

// Speeds are in map units a second. The slime hurries if it would take longer than `longest_night`.
const walking_speed = 230.0
const crawling_speed = 330.0
const longest_night = 9.0
const seconds_a_remark = 1.1

// How far the leader starts along the guests' track, which leaves room for the others behind.
const head_start = 50.0

pub type Actor = slime | guests

// A stretch of time in which the actor either moves along their track, or stands and says
// something.
pub data Beat {
  actor: Actor,
  start: F64 = 0.0,
  end: F64 = 0.0,
  from: F64 = 0.0,
  to: F64 = 0.0,
  remarks: List<Text> = [],
  keys_before: Keys,
  keys: Keys,
  // How many entries of the diary have happened.
  entry_count: Size = 0,
  unlocked: List<Emblem> = [],
}

pub fn Beat.progress(self, time: F64) -> F64 {
  if time >= @end { 1.0 } else { (time - @start) / (@end - @start) }
}

pub fn Beat.distance(self, time: F64) -> F64 { @from + (@to - @from) * @progress(time) }

pub data Script { slime_track: Track, guest_track: Track, beats: List<Beat> }

pub fn Script.new(report: Report) -> Script {
  crawl = crawl_along(report.visit.walk.dungeon.layout, report.night.legs, 0.0)
  keys = report.night.keys[0]
  var script = Script {
    slime_track: crawl.track,
    guest_track: Track(top_of_stairs.shifted(200.0, 0.0)),
    beats: [Beat { actor: :slime, end: 0.6, keys_before: keys, keys }],
  }

  script.add_night(report, crawl)
  script.add_visit(report)
  script
}

pub fn Script.duration(self) -> F64 { @last().end }

pub fn Script.beat_index(self, time: F64) -> Int {
  min(@beats.partition_point(beat => beat.end <= time), @beats.size - 1)
}

fn Script.last(self) -> Beat { @beats[@beats.size - 1] }

// A beat that carries on from the last one, with nothing happening in it yet.
fn Script.next_beat(self, seconds: F64) -> Beat {
  last = @last()
  Beat {
    ..last,
    start: last.end,
    end: last.end + seconds,
    from: last.to,
    remarks: [],
    keys_before: last.keys,
  }
}

fn Script.move_to(edit self, distance: F64, speed: F64) {
  @beats.push(Beat { ..@next_beat((distance - @last().to) / speed), to: distance })
}

fn Script.add_night(edit self, report: Report, crawl: Crawl) {
  speed = max(crawling_speed, crawl.track.length() / longest_night)
  for i, midpoint in crawl.midpoints {
    (before, keys) = (report.night.keys[i], report.night.keys[i + 1])
    if keys == before { continue }
    @move_to(midpoint, speed)
    @beats.push(Beat {
      ..@next_beat(seconds_a_remark),
      keys,
      remarks: [slime_remark(before, keys)],
    })
  }

  @move_to(crawl.track.length(), speed)
}

fn Script.add_visit(edit self, report: Report) {
  @beats.push(Beat { ..@next_beat(0.6), actor: :guests, from: head_start, to: head_start })
  @guest_track.go_to(top_of_stairs)
  for entry in report.diary { @add_entry(entry) }

  @guest_track.go_to(top_of_stairs)
  @guest_track.go_to(top_of_stairs.shifted(110.0, 0.0))
  @move_to(@guest_track.length(), walking_speed)
  @beats.push(Beat { ..@next_beat(seconds_a_remark), remarks: [farewell(report.visit.snag)] })
}

// A door is unlocked before they go through it, and everything else happens once they've arrived.
fn Script.add_entry(edit self, entry: Entry) {
  var remarks = List<Text>()
  for event in entry.events {
    if event is :unlocked(emblem, _) {
      unlocked = @last().unlocked + [emblem]
      @beats.push(Beat { ..@next_beat(seconds_a_remark), unlocked, remarks: [remark_on(event)] })
    } else {
      remarks.push(remark_on(event))
    }
  }

  @guest_track.go_to(footing_in(entry.cell))
  @move_to(@guest_track.length(), walking_speed)
  pause = @next_beat(F64(remarks.size) * seconds_a_remark)
  @beats.push(Beat { ..pause, remarks, keys: entry.keys, entry_count: pause.entry_count + 1 })
}
