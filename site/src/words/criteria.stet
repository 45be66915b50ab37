// The three things that a review is about.
import ../rules/calendar { Day }
import ../rules/rating { easy_percent }

pub table Criterion | title: Str            | advice: Str {
  anticipation      | "Anticipation"        | "Show them a door or a chest long before they can open it."
  shortcuts         | "Shortcuts"           | "Loop back to a room they know. Through a door, it counts double."
  backtracking      | "Little backtracking" | "Don't make them walk the same passage twice."
}

// What it takes to get five stars.
pub fn Criterion.target(self, day: Day) -> Text {
  match self {
    :anticipation => "{day.anticipation} points"
    :shortcuts => "{day.shortcuts} points"
    :backtracking => "{easy_percent}% or less"
  }
}
