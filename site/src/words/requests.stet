// What each party asks for, and what's said of how it went.
import ../rules/calendar { Day, request_on }
import ../rules/report { Report }
import ../rules/request { Measure }

// The request, in the party's own voice.
pub fn wish(day: Day) -> Text {
  wanted = request_on(day).wanted
  match day {
    :monday => "Could you get a key into {wanted} drain by dawn? It's for our coursework."
    :tuesday => "A quest wants variety. Let there be keys in {wanted} different drains by dawn!"
    :wednesday => "We do like a slime that gets about, dear. Send it through {wanted} rooms."
    :thursday => "Leave {wanted} keys where the slime won't get them. We hate sticky fingers."
    :friday => "We need a ballad: one key, {wanted} steps in the slime, and a drain to end on."
    :saturday => "Give us something to measure: a room {wanted} steps in, by the shortest way."
    :sunday => "I shall be inspecting the drains. I expect to find a key in {wanted} of them."
  }
}

pub table measure_name(measure: Measure) -> Str {
  :drains_with_keys => "Drains that hold a key at dawn"
  :rooms_on_circuit => "Rooms that the slime passes through"
  :keys_spared      => "Keys left in a room and never swallowed"
  :longest_ride     => "Steps in one key's ride to a drain"
  :furthest_room    => "Steps from the lobby to the furthest room"
}

pub fn progress(day: Day, figure: Int) -> Text { "{figure} of {request_on(day).wanted}" }

// Whether the rosette is earned, and if it isn't, each reason why.
pub fn outcome(report: Report) -> Text {
  request = request_on(report.day)
  verdict = match (report.has_rosette, report.visit.snag, report.figure < request.wanted) {
    (true, _, _) => "Rosette earned!"
    (_, none, _) => "No rosette: the request isn't met."
    (_, _, false) => "No rosette: the visit is stuck."
    else => "No rosette: the visit is stuck, and the request isn't met."
  }

  "{verdict} {measure_name(request.measure)}: {progress(report.day, report.figure)}."
}
