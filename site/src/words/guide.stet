// What the Good Dungeon Guide makes of a whole week.
import ../rules/calendar { Day }
import ../rules/deck { DealNumber }
import ../rules/week { Week }

pub const most_stars = 105

pub data Listing { title: Literal, entry: Literal }

pub table listing_for(stars: Int) -> Listing {
  100..=105 => Listing { title: "A Wonder of the Underworld", entry: "Heroes retire after this one. The slime has been asked to give a lecture." }
  88..=99   => Listing { title: "Dungeon of the Year", entry: "Every door is a promise, and every passage keeps it. Book well ahead." }
  72..=87   => Listing { title: "A Hidden Gem", entry: "Thoughtfully dug, with some fine surprises. Mind the trail on the ceiling." }
  52..=71   => Listing { title: "A Respectable Pit", entry: "Pleasant on a wet afternoon. Wear shoes that you can walk back in." }
  else      => Listing { title: "A Hole in the Ground", entry: "The slime is charming, and deserves better." }
}

pub fn rosette_count(week: Week) -> Text {
  "{week.rosettes().with_noun("rosette", "rosettes")} of {Day.all.size}"
}

// A few lines to send to a friend, who can play the same deal.
pub fn boast(week: Week, deal: DealNumber) -> Text {
  days = week.reports.map(report => "{report.rating.total()}").join(" · ")
  "The Slime Has the Key, deal {deal}\n{listing_for(week.stars()).title}: {week.stars()} of {most_stars} stars, {rosette_count(week)}\n{days}"
}
