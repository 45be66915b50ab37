// The reviews that guests leave.
import ../rules/blame { Snag }
import ../rules/calendar { Day }
import ../rules/diary { Event }
import ../rules/grid { Cell, Edge }
import ../rules/rating { anticipation_points, longest_wait, shortcut_points }
import ../rules/report { Report }
import ./criteria { Criterion }

type Mood = delighted | content | cross

table mood_for(stars: Int) -> Mood {
  13..=15 => :delighted
  9..=12  => :content
  else    => :cross
}

table verdict(day: Day, mood: Mood) -> Str {
  :monday    | :delighted => "Better than wizard school. Wick cried."
  :monday    | :content   => "We think it was good? We have nothing to compare it with."
  :monday    | :cross     => "Is that what dungeons are? We may switch to accountancy."
  :tuesday   | :delighted => "A noble delve! I quite forgot about the knee."
  :tuesday   | :content   => "Honorable enough. My squire has been in worse."
  :tuesday   | :cross     => "I have fought dragons that were better laid out."
  :wednesday | :delighted => "Lovely, dear. Maureen is knitting something for the slime."
  :wednesday | :content   => "A nice run out, though you couldn't call it Grimhollow."
  :wednesday | :cross     => "We're not angry, dear. We're just disappointed."
  :thursday  | :delighted => "So good that we put the torches back."
  :thursday  | :content   => "A decent job. We were never here."
  :thursday  | :cross     => "For once, we're the ones who were robbed."
  :friday    | :delighted => "Forty verses, and a key change in every one."
  :friday    | :content   => "Good acoustics. There's a B-side in it."
  :friday    | :cross     => "We did get a song out of it. It's a dirge."
  :saturday  | :delighted => "Sound walls, cunning plan. Father nearly smiled."
  :saturday  | :content   => "Adequate, for something dug by an amateur."
  :saturday  | :cross     => "Who did your tunnels? Was it the slime?"
  :sunday    | :delighted => "Exceptional. Worth a special journey."
  :sunday    | :content   => "A sound establishment. Worth a detour."
  :sunday    | :cross     => "The Guide notes that the exit is clearly marked."
}

pub fn quotation(report: Report) -> Text {
  if report.visit.snag is not none {
    return "We had to turn back early. No hard feelings, and do give our best to the slime."
  }

  verdict(report.day, mood_for(report.rating.total()))
}

pub fn explanation(snag: Snag) -> Text {
  door =
    "The {snag.emblem.name} door between {Edge.between(snag.near, snag.far).name()} stayed locked."
  match snag.key {
    :slime =>
      "{door} The slime has the {snag.emblem.name} key: it met no drain after swallowing it."
    :floor(cell) =>
      "{door} The {snag.emblem.name} key was lying at {cell.name()}, where they couldn't get to it."
    :pocket(_) => "{door} The {snag.emblem.name} key was still in your pocket."
  }
}

// A sentence about the moment that counted for most.
pub fn comment(report: Report, criterion: Criterion) -> Text {
  match criterion {
    :anticipation => match best_moment(report, anticipation_points) {
      some((_, :unlocked(emblem, wait))) =>
        "We wondered about the {emblem.name} door for {waited(wait)}."
      some((cell, :looted(wait))) =>
        "We had our eye on the chest in {room(report, cell)} for {waited(wait)}."
      else => "There was nothing to look forward to."
    }
    :shortcuts => match best_moment(report, shortcut_points) {
      some((cell, :shortcut(saved, is_door))) => {
        "The {if is_door { "door" } else { "way" }} back into {room(report, cell)} saved us {steps(saved)}."
      }
      else => "We never came out anywhere that we knew."
    }
    :backtracking => comment_on_backtracking(report)
  }
}

fn comment_on_backtracking(report: Report) -> Text {
  if report.tally.retraced == 0 { return "We never walked the same passage twice." }
  var (run, longest) = (0, 0)
  for entry in report.diary {
    run = if entry.is_retraced { run + 1 } else { 0 }
    longest = max(longest, run)
  }

  "Our longest trudge over old ground was {steps(longest)}."
}

fn best_moment(report: Report, points: fn(Event) -> Int) -> (Cell, Event)? {
  moments = report.diary.flat_map(entry => entry.events.map(event => (entry.cell, event)))
  moments.filter(((_, event)) => points(event) > 0).max_by(((_, event)) => points(event))
}

fn steps(count: Int) -> Text { count.with_noun("step", "steps") }

fn waited(count: Int) -> Text {
  if count > longest_wait {
    "{steps(count)}, though only {longest_wait} count"
  } else {
    steps(count)
  }
}

fn room(report: Report, cell: Cell) -> Text {
  hall = report.visit.walk.dungeon.layout.halls.get(cell) else panic("they were in this room")
  "the {hall.theme.name} at {cell.name()}"
}
