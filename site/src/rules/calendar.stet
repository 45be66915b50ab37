// The seven days of a game: what the landlord has been dealt by each, and what its guests hope for.
import ./chart { Habit }
import ./keys { Emblem }
import ./rating { Hopes, Target }
import ./request { Request }

// The targets were set with a searching player, which met most of them, and seldom all.
pub table Day | title: Str  | locks: Int | chests: Int | anticipation: Target | shortcuts: Target {
  monday      | "Monday"    | 1          | 1           | 15                   | 12
  tuesday     | "Tuesday"   | 2          | 1           | 22                   | 20
  wednesday   | "Wednesday" | 2          | 2           | 30                   | 28
  thursday    | "Thursday"  | 3          | 2           | 38                   | 38
  friday      | "Friday"    | 3          | 3           | 46                   | 48
  saturday    | "Saturday"  | 4          | 3           | 54                   | 56
  sunday      | "Sunday"    | 4          | 4           | 60                   | 64
}

pub fn Day.next(self) -> Day? { Day.all.get(Int(self) + 1) }

pub fn Day.hopes(self) -> Hopes { Hopes { anticipation: @anticipation, shortcuts: @shortcuts } }

// The doors and keys that have been dealt so far.
pub fn Day.emblems(self) -> List<Emblem> { Emblem.all.filter(emblem => Int(emblem) < @locks) }

pub table habit_on(day: Day) -> Habit {
  :monday    => [:left, :down, :right, :up]
  :tuesday   => [:down, :left, :right, :up]
  :wednesday => [:right, :down, :left, :up]
  :thursday  => [:up, :left, :right, :down]
  :friday    => [:left, :right, :up, :down]
  :saturday  => [:down, :right, :left, :up]
  :sunday    => [:right, :up, :left, :down]
}

pub table request_on(day: Day) -> Request {
  :monday    => Request { measure: :drains_with_keys, wanted: 1 }
  :tuesday   => Request { measure: :drains_with_keys, wanted: 2 }
  :wednesday => Request { measure: :rooms_on_circuit, wanted: 16 }
  :thursday  => Request { measure: :keys_spared, wanted: 2 }
  :friday    => Request { measure: :longest_ride, wanted: 10 }
  :saturday  => Request { measure: :furthest_room, wanted: 10 }
  :sunday    => Request { measure: :drains_with_keys, wanted: 4 }
}
