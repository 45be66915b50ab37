// What the slime and the guests say as they go.
import ../rules/blame { Snag }
import ../rules/diary { Event }
import ../rules/keys { Emblem, Keys }
import ../rules/rating { anticipation_points, shortcut_points }
import ./names { listed }

pub fn remark_on(event: Event) -> Text {
  suspense = "+{anticipation_points(event)} anticipation"
  match event {
    :rattled(emblem) => "Locked. We need the {emblem.name} key."
    :pocketed(emblem) => "The {emblem.name} key!"
    :unlocked(emblem, 0) => "We already have the {emblem.name} key."
    :unlocked(emblem, _) => "The {emblem.name} door, at last! {suspense}"
    :looted(_) => "Treasure! {suspense}"
    :shortcut(_, _) => "Oh, it comes out here! +{shortcut_points(event)} shortcut"
  }
}

pub fn slime_remark(before: Keys, after: Keys) -> Text {
  moved = Emblem.all.filter(emblem => before.place(emblem) != after.place(emblem))
  what = "{listed(moved.map(emblem => Text(emblem.name)))} {if moved.size == 1 { "key" } else { "keys" }}"
  if after.at(:slime).is_empty() {
    "Blorp. Out with the {what}."
  } else {
    "Gulp. In with the {what}."
  }
}

pub fn farewell(snag: Snag?) -> Text {
  emblem = snag?.emblem else return "Thank you for having us!"
  "Thank you, but we couldn't open the {emblem.name} door."
}
