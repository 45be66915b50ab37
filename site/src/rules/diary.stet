// What happened at each step of a walk. The reviews are worked out from this.
import ./grid { Cell, Edge }
import ./keys { Emblem, Keys }
import ./walk { Walk, keys_are_kept }

// A wait is the number of steps since they first wanted the thing.
pub type Event =
  | rattled(Emblem)
  | pocketed(Emblem)
  | unlocked(Emblem, wait: Int)
  | looted(wait: Int)
  | shortcut(saved: Int, is_door: Bool)

// `is_retraced` says that they came here by a passage that they'd walked before, either way.
pub data Entry { cell: Cell, keys: Keys, is_retraced: Bool, events: List<Event> }

// The passage that a step went through.
spec fn passage_at(walk: Walk, now: Int) -> Edge {
  require 0 < now < walk.steps.size

  Edge.between(walk.steps[now - 1].cell, walk.steps[now].cell)
}

// Whether these are just the passages that they'd been through before a step.
spec fn were_walked(walk: Walk, now: Int, passages: [Edge]) -> Bool {
  require now <= walk.steps.size

  (every i in 1..now { passages.has(passage_at(walk, i)) })
    and (every passage in passages {
      any i in 1..now { passage_at(walk, i) == passage }
    })
}

// The page draws the guests, their keys and their footprints from the diary, and not from the walk.
pub spec fn is_entry_for(walk: Walk, now: Int, entry: Entry) -> Bool {
  0 <= now < walk.steps.size
    and entry.cell == walk.steps[now].cell
    and entry.keys == walk.steps[now].keys
    and entry.is_retraced == (any i in 1..now { passage_at(walk, i) == passage_at(walk, now) })
}

// A step can unlock a door, be a shortcut, loot a chest, and pocket or rattle for each emblem.
pub const most_events = 11

pub fn write_diary(walk: Walk) -> List<Entry> {
  claim terminates
  claim never panics
  claim result.size == walk.steps.size
  claim every now, entry in result { is_entry_for(walk, now, entry) }

  // Walking over old ground earns nothing.
  claim every entry in result {
    if entry.is_retraced { entry.events.is_empty() }
  }

  claim every entry in result { are_modest(entry.events, most_events, walk.steps.size) }

  var diary = List<Entry>()
  var walked = List<Edge>()
  for now, step in walk.steps {
    invariant diary.size == now and were_walked(walk, now, walked)
    invariant every i, entry in diary { is_entry_for(walk, i, entry) }

    var entry = Entry { cell: step.cell, keys: step.keys, is_retraced: false, events: [] }
    if now > 0 {
      passage = Edge.between(walk.steps[now - 1].cell, step.cell)
      entry.is_retraced = walked.has(passage)
      if not entry.is_retraced {
        entry.events = passage_events(walk, now, walked)
        walked.push(passage)
      }
    }

    if is_first_visit(walk, now) { entry.events += room_events(walk, now) }
    diary.push(entry)
  }

  diary
}

// Whether there are at most so many events, and no wait or saving is negative or over `steps`.
pub spec fn are_modest(events: [Event], count: Int, steps: Int) -> Bool {
  events.size <= count and every event in events {
    if event is :unlocked(_, length) | :looted(length) | :shortcut(length, _) {
      0 <= length <= steps
    }
  }
}

fn is_first_visit(walk: Walk, now: Int) -> Bool {
  require 0 <= now < walk.steps.size

  not walk.steps[..now].any(step => step.cell == walk.steps[now].cell)
}

// What comes of taking a passage for the first time.
fn passage_events(walk: Walk, now: Int, walked: [Edge]) -> List<Event> {
  proved require 0 < now < walk.steps.size and were_walked(walk, now, walked)
  claim never panics
  claim are_modest(result, 2, walk.steps.size)

  (from, to) = (walk.steps[now - 1].cell, walk.steps[now].cell)
  door = walk.dungeon.door_on(Edge.between(from, to))
  var events = List<Event>()
  if door is some(emblem) {
    // They have its key by now, so they can't rattle it later.
    proof keys_are_kept(walk, now - 1)
    events.push(:unlocked(emblem, now - (first_rattled(walk, emblem) else now)))
  }

  if not is_first_visit(walk, now) {
    events.push(:shortcut(distance_round(walk, now, walked) - 1, door is not none))
  }

  events
}

// What comes of entering a room for the first time.
fn room_events(walk: Walk, now: Int) -> List<Event> {
  proved require 0 <= now < walk.steps.size
  claim never panics
  claim are_modest(result, 9, walk.steps.size)

  cell = walk.steps[now].cell
  var events = List<Event>()
  if walk.dungeon.chests.has(cell) { events.push(:looted(now - first_glimpsed(walk, cell))) }
  for emblem in Emblem.all {
    if now > 0 and walk.steps[now - 1].keys.place(emblem) == :floor(cell) {
      events.push(:pocketed(emblem))
    }
  }

  for emblem in Emblem.all {
    if first_rattled(walk, emblem) == now { events.push(:rattled(emblem)) }
  }

  events
}

// When they first stood at this door without its key.
fn first_rattled(walk: Walk, emblem: Emblem) -> Int? {
  door = try walk.dungeon.doors.get(emblem)
  walk.steps.find_where(step => door.touches(step.cell) and not step.keys.guests_have(emblem))
}

fn first_glimpsed(walk: Walk, cell: Cell) -> Int {
  walk.steps.find_where(step => walk.dungeon.layout.are_joined(step.cell, cell))
    else panic("a room is entered from next door")
}

// The fewest steps between the two ends of this step, by the passages that were walked before it.
fn distance_round(walk: Walk, now: Int, walked: [Edge]) -> Int {
  proved require 0 < now < walk.steps.size and were_walked(walk, now, walked)
  proved require not is_first_visit(walk, now)
  claim never panics
  claim 0 < result < now

  var reached: List<Cell> = [walk.steps[now - 1].cell]
  for steps in 0..now {
    // At worst, it's the way that they came.
    invariant steps < now and every i in now - 1 - steps..now { reached.has(walk.steps[i].cell) }
    invariant steps > 0 or reached == [walk.steps[now - 1].cell]

    if reached.has(walk.steps[now].cell) { return steps }
    spec back = passage_at(walk, now - 1 - steps)
    spec earlier = walk.steps[now - 2 - steps].cell
    prove walked.has(back)
      and back.touches(earlier)
      and back.touches(walk.steps[now - 1 - steps].cell)
    onward = walked.filter(edge => reached.has(edge.first) != reached.has(edge.second))
    prove reached.has(earlier) or onward.has(back)
    reached += onward.map(edge => edge.first) + onward.map(edge => edge.second)
    prove reached.has(earlier)
  }

  panic("both rooms have been walked to")
}
