// The three things that a review is about.
import ../rules/calendar { Day }
import ../rules/rating { Rating, Stars, Tally, easy_percent }

pub table Criterion | title: Str            | advice: Str {
  anticipation      | "Anticipation"        | "Show them a door or a chest long before they can open it."
  shortcuts         | "Shortcuts"           | "Loop back to a room they know. Through a door, it counts double."
  backtracking      | "Little backtracking" | "Don't make them walk the same passage twice."
}

// What it takes to get five stars.
pub fn Criterion.target(self, day: Day) -> Text {
  match self {
    :anticipation => "{day.anticipation} points"
    :shortcuts => "{day.shortcuts} points"
    :backtracking => "{easy_percent}% or less"
  }
}

pub fn Criterion.figure(self, tally: Tally, day: Day) -> Text {
  match self {
    :anticipation => "{tally.anticipation} of {day.anticipation} points"
    :shortcuts => "{tally.shortcuts} of {day.shortcuts} points"
    :backtracking => "{tally.retraced} of {tally.steps.with_noun("step", "steps")} retraced, {tally.retraced_percent()}%"
  }
}

pub fn Criterion.stars(self, rating: Rating) -> Stars {
  match self {
    :anticipation => rating.anticipation
    :shortcuts => rating.shortcuts
    :backtracking => rating.backtracking
  }
}
