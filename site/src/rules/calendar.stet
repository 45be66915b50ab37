// The seven days of a game: what the landlord has been dealt by each, and what its guests hope for.
import ./chart { Habit }
import ./keys { Emblem }
import ./rating { Hopes, Target }

pub table Day | title: Str  | locks: Int | chests: Int | anticipation: Target | shortcuts: Target {
  monday      | "Monday"    | 1          | 1           | 14                   | 12
  tuesday     | "Tuesday"   | 2          | 1           | 24                   | 18
  wednesday   | "Wednesday" | 2          | 2           | 34                   | 24
  thursday    | "Thursday"  | 3          | 2           | 44                   | 32
  friday      | "Friday"    | 3          | 3           | 52                   | 40
  saturday    | "Saturday"  | 4          | 3           | 62                   | 48
  sunday      | "Sunday"    | 4          | 4           | 72                   | 56
}

pub fn Day.next(self) -> Day? { Day.all.get(Int(self) + 1) }

pub fn Day.hopes(self) -> Hopes { Hopes { anticipation: @anticipation, shortcuts: @shortcuts } }

// The doors and keys that have been dealt so far.
pub fn Day.emblems(self) -> List<Emblem> { Emblem.all.filter(emblem => Int(emblem) < @locks) }

pub table habit_on(day: Day) -> Habit {
  :monday    => [:left, :down, :right, :up]
  :tuesday   => [:down, :left, :right, :up]
  :wednesday => [:right, :down, :left, :up]
  :thursday  => [:up, :left, :right, :down]
  :friday    => [:left, :right, :up, :down]
  :saturday  => [:down, :right, :left, :up]
  :sunday    => [:right, :up, :left, :down]
}
