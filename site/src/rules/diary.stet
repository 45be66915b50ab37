// What happened at each step of a walk. The reviews are worked out from this.
import ./grid { Cell, Edge }
import ./keys { Emblem, Keys }
import ./walk { Walk }

// A wait is the number of steps since they first wanted the thing.
pub type Event =
  | rattled(Emblem)
  | pocketed(Emblem)
  | unlocked(Emblem, wait: Int)
  | looted(wait: Int)
  | shortcut(saved: Int, is_door: Bool)

// `is_retraced` says that they came here by a passage that they'd walked before, either way.
pub data Entry { cell: Cell, keys: Keys, is_retraced: Bool, events: List<Event> }

pub fn write_diary(walk: Walk) -> List<Entry> {
  var diary = List<Entry>()
  var walked = List<Edge>()
  for now, step in walk.steps {
    var entry = Entry { cell: step.cell, keys: step.keys, is_retraced: false, events: [] }
    if now > 0 {
      passage = Edge.between(walk.steps[now - 1].cell, step.cell)
      entry.is_retraced = walked.has(passage)
      if not entry.is_retraced {
        entry.events = passage_events(walk, now, walked)
        walked.push(passage)
      }
    }

    if is_first_visit(walk, now) { entry.events += room_events(walk, now) }
    diary.push(entry)
  }

  diary
}

fn is_first_visit(walk: Walk, now: Int) -> Bool {
  not walk.steps[..now].any(step => step.cell == walk.steps[now].cell)
}

// What comes of taking a passage for the first time.
fn passage_events(walk: Walk, now: Int, walked: [Edge]) -> List<Event> {
  (from, to) = (walk.steps[now - 1].cell, walk.steps[now].cell)
  door = walk.dungeon.door_on(Edge.between(from, to))
  var events = List<Event>()
  if door is some(emblem) {
    events.push(:unlocked(emblem, now - (first_rattled(walk, emblem) else now)))
  }

  if not is_first_visit(walk, now) {
    events.push(:shortcut(distance(walked, from, to) - 1, door is not none))
  }

  events
}

// What comes of entering a room for the first time.
fn room_events(walk: Walk, now: Int) -> List<Event> {
  cell = walk.steps[now].cell
  var events = List<Event>()
  if walk.dungeon.chests.has(cell) { events.push(:looted(now - first_glimpsed(walk, cell))) }
  for emblem in Emblem.all {
    if now > 0 and walk.steps[now - 1].keys.place(emblem) == :floor(cell) {
      events.push(:pocketed(emblem))
    }
  }

  for emblem in Emblem.all {
    if first_rattled(walk, emblem) == now { events.push(:rattled(emblem)) }
  }

  events
}

// When they first stood at this door without its key.
fn first_rattled(walk: Walk, emblem: Emblem) -> Int? {
  door = try walk.dungeon.doors.get(emblem)
  walk.steps.find_where(step => door.touches(step.cell) and not step.keys.guests_have(emblem))
}

fn first_glimpsed(walk: Walk, cell: Cell) -> Int {
  walk.steps.find_where(step => walk.dungeon.layout.are_joined(step.cell, cell))
    else panic("a room is entered from next door")
}

// The fewest steps between two rooms, by passages that have been walked.
fn distance(walked: [Edge], from: Cell, to: Cell) -> Int {
  var reached: List<Cell> = [from]
  for steps in 0..=walked.size {
    if reached.has(to) { return steps }
    onward = walked.filter(edge => reached.has(edge.first) != reached.has(edge.second))
    for edge in onward { reached += [edge.first, edge.second] }
  }

  panic("both rooms have been walked to")
}
