// Who comes on each day.
import ../rules/calendar { Day }

pub type Hat = wizard | helmet | hood | feather | bun | lamp | topper

pub data Guest { hat: Hat, coat: Literal, skin: Literal }

pub table party_name(day: Day) -> Str {
  :monday    => "Pim and Wick"
  :tuesday   => "Sir Osric and squire"
  :wednesday => "The Delving Aunts"
  :thursday  => "The Thieves' Guild outing"
  :friday    => "Lute Crate"
  :saturday  => "Deepdelve & Daughters"
  :sunday    => "The Inspector"
}

pub table party_blurb(day: Day) -> Str {
  :monday    => "Apprentice wizards, on their first dungeon."
  :tuesday   => "A knight with a bad knee and high standards."
  :wednesday => "They've done every crypt in the county."
  :thursday  => "They've promised not to pick any locks."
  :friday    => "A touring band, in search of a ballad."
  :saturday  => "Surveyors. They will knock on your walls."
  :sunday    => "From the Good Dungeon Guide. No pressure."
}

const pale: Literal = "#f2c9a0"
const tan: Literal = "#cf9663"
const brown: Literal = "#94603e"

pub fn guests_on(day: Day) -> List<Guest> {
  members: List<(Hat, Literal, Literal)> = match day {
    :monday => [(:wizard, "#5f7fe0", pale), (:wizard, "#c765b8", brown)]
    :tuesday => [(:helmet, "#d65548", tan), (:feather, "#d9a640", pale)]
    :wednesday => [(:bun, "#c765b8", brown), (:bun, "#45b0a5", pale), (:bun, "#e08545", tan)]
    :thursday => [(:hood, "#7d8aa8", tan), (:hood, "#a8607a", pale), (:hood, "#5f9c7c", brown)]
    :friday => [(:feather, "#d65548", brown), (:feather, "#5f7fe0", tan), (:hood, "#d9a640", pale)]
    :saturday => [(:lamp, "#e08545", pale), (:lamp, "#45b0a5", tan), (:lamp, "#d65548", tan)]
    :sunday => [(:topper, "#7a68c9", brown)]
  }

  members.map(((hat, coat, skin)) => Guest { hat, coat, skin })
}
