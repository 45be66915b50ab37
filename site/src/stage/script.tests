import ../rules/report { open_up }
import ../rules/sketch { Digging, Lock, furnished, grown }
import ../rules/week { Week }

test "Monday's script tells what happened, in order" {
  script = Script(open_up(Week(1).dungeon, :monday))
  expect script.beats.flat_map(beat => beat.remarks) == [
    "Gulp. In with the heart key.",
    "Blorp. Out with the heart key.",
    "Locked. We need the heart key.",
    "The heart key!",
    "The heart door, at last! +7 anticipation",
    "Treasure! +7 anticipation",
    "Thank you for having us!",
  ]
}

test "a script has no gaps, and moves the keys just as the report does" (
  diggings: List<Digging>,
  locks: List<Lock>,
) {
  report = open_up(furnished(grown(diggings), locks, []), :friday)
  script = Script(report)
  for i in 1..script.beats.size {
    (before, beat) = (script.beats[i - 1], script.beats[i])
    expect beat.start == before.end and beat.end >= beat.start and beat.keys_before == before.keys
  }

  in_report = report.night.keys + report.diary.map(entry => entry.keys)
  expect changes(script.beats.map(beat => beat.keys)) == changes(in_report)
  expect script.beats[script.beat_index(script.duration())].entry_count == report.diary.size
}

fn changes(history: [Keys]) -> List<Keys> {
  var distinct = List<Keys>()
  for keys in history {
    if distinct.last() != keys { distinct.push(keys) }
  }

  distinct
}
