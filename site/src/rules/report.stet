// All that follows from opening the dungeon: the slime's night, the visit, the rating and the
// rosette.
import ./calendar { Day, habit_on, request_on }
import ./diary { Entry, write_diary }
import ./dungeon { Dungeon }
import ./rating { Rating, Tally, is_visit_sized, rate, tally_of }
import ./slime { Night, spend_night }
import ./visit { Visit, make_visit }
import ./walk { has_searched }

pub type Report {
  pub readonly day: Day,
  pub readonly night: Night,
  pub readonly visit: Visit,
  pub readonly diary: List<Entry>,
  pub readonly tally: Tally,
  pub readonly rating: Rating,
  // The figure that the day's request is about.
  pub readonly figure: Int,
  pub readonly has_rosette: Bool,
}
  // The night is the slime's, in the dungeon that was visited. So it's the one that was forecast.
  claim @night == spend_night(@visit.walk.dungeon.layout, @visit.walk.dungeon.keys)
  // The keys pass from the landlord to the slime to the guests, and nothing moves them in between.
  claim @night.keys[0] == @visit.walk.dungeon.keys
  claim has_searched(@night.keys_at_dawn(), @visit.walk.steps[0])
  // The guests are the day's, and the stars come from their walk and their hopes.
  claim @visit.walk.habit == habit_on(@day)
  claim @diary == write_diary(@visit.walk) and is_visit_sized(@diary)
  claim @tally == tally_of(@diary)
  claim @rating == rate(@tally, @day.hopes(), @visit.snag is not none)
  claim if @visit.snag is not none { @rating.total() == 3 }
  // A rosette is given just when the day's request is met, on a visit that isn't stuck.
  claim @figure == request_on(@day).measure.figure(@visit.walk.dungeon.layout, @night)
  claim @has_rosette == (@figure >= request_on(@day).wanted and @visit.snag is none)
  // So nobody is paid for shutting the guests out of a hall.
  claim if @has_rosette {
    every cell, _ in @visit.walk.dungeon.layout.halls { @visit.walk.chart.has_entered(cell) }
  }

pub fn open_up(dungeon: Dungeon, day: Day) -> Report {
  claim terminates
  claim never panics
  claim identical(result.visit.walk.dungeon, dungeon) and result.day == day

  night = spend_night(dungeon.layout, dungeon.keys)
  visit = make_visit(dungeon, night.keys_at_dawn(), habit_on(day))
  diary = write_diary(visit.walk)
  tally = tally_of(diary)
  rating = rate(tally, day.hopes(), visit.snag is not none)
  request = request_on(day)
  figure = request.measure.figure(dungeon.layout, night)
  has_rosette = figure >= request.wanted and visit.snag is none
  Report { day, night, visit, diary, tally, rating, figure, has_rosette }
}
