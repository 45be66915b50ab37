// How a party turns its diary into stars.
import ./diary { Entry, Event, are_modest, most_events }
import ./visit { most_steps }

pub type Stars = Int where 1 <= it <= 5
pub type Target = Int where it > 0

// Nobody looks forward to one thing for longer than this many steps.
pub const longest_wait = 10

// Five stars for going easy on their feet allows this percentage of steps to be retraced, and each
// `percent_a_star` beyond it costs a star.
pub const easy_percent = 20
pub const percent_a_star = 8

// The points that a party wants, for five stars.
pub data Hopes { anticipation: Target, shortcuts: Target }

pub data Tally { anticipation: Size = 0, shortcuts: Size = 0, steps: Size = 0, retraced: Size = 0 }

pub data Rating { anticipation: Stars, shortcuts: Stars, backtracking: Stars }

pub fn Rating.total(self) -> Int { @anticipation + @shortcuts + @backtracking }

pub fn anticipation_points(event: Event) -> Int {
  match event {
    :unlocked(_, wait) | :looted(wait) => min(wait, longest_wait)
    else => 0
  }
}

// Nothing satisfies like unlocking a door to find a room that you know behind it.
pub fn shortcut_points(event: Event) -> Int {
  match event {
    :shortcut(saved, is_door) => if is_door { saved * 2 } else { saved }
    else => 0
  }
}

// Whether a diary is no longer, and no more eventful, than a visit can be. Then no sum overflows.
pub spec fn is_visit_sized(diary: [Entry]) -> Bool {
  diary.size <= most_steps
    and every entry in diary { are_modest(entry.events, most_events, most_steps) }
}

pub fn tally_of(diary: [Entry]) -> Tally {
  proved require is_visit_sized(diary)
  claim never panics

  Tally {
    anticipation: diary.sum(entry => entry.events.sum(anticipation_points)),
    shortcuts: diary.sum(entry => entry.events.sum(shortcut_points)),
    steps: max(diary.size - 1, 0),
    retraced: diary.count(entry => entry.is_retraced),
  }
}

// This is rounded down, so that the figure that's shown is the one that's judged.
pub fn Tally.retraced_percent(self) -> Int {
  claim if @steps > 0 { result * @steps <= 100 * @retraced < (result + 1) * @steps }

  if @steps == 0 { 0 } else { @retraced * 100 / @steps }
}

// There's one star for turning up, and another for each quarter of the target.
fn stars_for(points: Size, target: Target) -> Stars { 1 + min(points * 4 / target, 4) }

fn stars_for_ease(percent: Int) -> Stars {
  max(5 - max(percent - easy_percent, 0).ceil_div(percent_a_star), 1)
}

pub fn rate(tally: Tally, hopes: Hopes, is_stuck: Bool) -> Rating {
  // Getting a party stuck never pays.
  claim if is_stuck { result.total() == 3 }
  claim if not is_stuck {
    (result.anticipation == 5) == (tally.anticipation >= hopes.anticipation)
      and (result.shortcuts == 5) == (tally.shortcuts >= hopes.shortcuts)
      and (result.backtracking == 5) == (tally.retraced_percent() <= easy_percent)
  }

  if is_stuck {
    return Rating { anticipation: 1, shortcuts: 1, backtracking: 1 }
  }

  Rating {
    anticipation: stars_for(tally.anticipation, hopes.anticipation),
    shortcuts: stars_for(tally.shortcuts, hopes.shortcuts),
    backtracking: stars_for_ease(tally.retraced_percent()),
  }
}

pub proof fn doing_better_never_costs_a_star(worse: Tally, better: Tally, hopes: Hopes) {
  spec before = rate(worse, hopes, false)
  spec after = rate(better, hopes, false)
  claim if better.anticipation >= worse.anticipation { after.anticipation >= before.anticipation }
  claim if better.shortcuts >= worse.shortcuts { after.shortcuts >= before.shortcuts }
  claim if better.retraced_percent() <= worse.retraced_percent() {
    after.backtracking >= before.backtracking
  }
}
