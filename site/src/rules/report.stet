// All that follows from opening the dungeon: the slime's night, the visit and the rating.
import ./calendar { Day, habit_on }
import ./diary { Entry, write_diary }
import ./dungeon { Dungeon }
import ./rating { Rating, Tally, is_visit_sized, rate, tally_of }
import ./slime { Night, spend_night }
import ./visit { Visit, make_visit }
import ./walk { has_searched }

pub type Report {
  pub readonly day: Day,
  pub readonly night: Night,
  pub readonly visit: Visit,
  pub readonly diary: List<Entry>,
  pub readonly tally: Tally,
  pub readonly rating: Rating,
}
  // The night is the slime's, in the dungeon that was visited. So it's the one that was forecast.
  claim @night == spend_night(@visit.walk.dungeon.layout, @visit.walk.dungeon.keys)
  // The keys pass from the landlord to the slime to the guests, and nothing moves them in between.
  claim @night.keys[0] == @visit.walk.dungeon.keys
  claim has_searched(@night.keys_at_dawn(), @visit.walk.steps[0])
  // The guests are the day's, and the stars come from their walk and their hopes.
  claim @visit.walk.habit == habit_on(@day)
  claim @diary == write_diary(@visit.walk) and is_visit_sized(@diary)
  claim @tally == tally_of(@diary)
  claim @rating == rate(@tally, @day.hopes(), @visit.snag is not none)
  claim if @visit.snag is not none { @rating.total() == 3 }

pub fn open_up(dungeon: Dungeon, day: Day) -> Report {
  claim terminates
  claim never panics
  claim identical(result.visit.walk.dungeon, dungeon) and result.day == day

  night = spend_night(dungeon.layout, dungeon.keys)
  visit = make_visit(dungeon, night.keys_at_dawn(), habit_on(day))
  diary = write_diary(visit.walk)
  tally = tally_of(diary)
  rating = rate(tally, day.hopes(), visit.snag is not none)
  Report { day, night, visit, diary, tally, rating }
}
