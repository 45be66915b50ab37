// All that follows from opening the dungeon: the slime's night, the visit and the rating.
import ./calendar { Day, habit_on }
import ./diary { Entry, write_diary }
import ./dungeon { Dungeon }
import ./rating { Rating, Tally, rate, tally_of }
import ./slime { Night, spend_night }
import ./visit { Visit, make_visit }
import ./walk { has_searched }

pub data Report {
  day: Day,
  night: Night,
  visit: Visit,
  diary: List<Entry>,
  tally: Tally,
  rating: Rating,
}

pub fn open_up(dungeon: Dungeon, day: Day) -> Report {
  // The keys pass from the landlord to the slime to the guests, and nothing moves them in between.
  claim result.night.keys[0] == dungeon.keys and identical(result.visit.walk.dungeon, dungeon)
  claim has_searched(result.night.keys_at_dawn(), result.visit.walk.steps[0])
  claim if result.visit.snag is not none { result.rating.total() == 3 }

  night = spend_night(dungeon.layout, dungeon.keys)
  visit = make_visit(dungeon, night.keys_at_dawn(), habit_on(day))
  diary = write_diary(visit.walk)
  tally = tally_of(diary)
  rating = rate(tally, day.hopes(), visit.snag is not none)
  Report { day, night, visit, diary, tally, rating }
}
