// The keyboard's shortcuts for building.
import widgets/shortcuts { Command, Listener }
import ./builder

pub type Action = choose(position: Int) | turn | let_go | undo

pub const tool_commands: List<Command<Action>> = [
  Command { id: :turn, label: "Turn the hall", keys: "r" },
  Command { id: :let_go, label: "Put the card back", keys: "escape" },
  Command { id: :undo, label: "Undo", keys: "mod+z" },
]

const card_commands: List<Command<Action>> = List.filled_by(9, position => {
  Command {
    id: Action.choose(position),
    label: "Choose card {position + 1}",
    keys: "{position + 1}",
  }
})

var listener = Listener()

pub fn hear(event: KeyEvent) {
  match @listener.press(event, tool_commands + card_commands) else return {
    :choose(position) => {
      builder.choose(position)
      if builder.held is not none { Window.focus("spots") }
    }
    :turn => builder.turn()
    :let_go => builder.let_go()
    :undo => builder.undo()
  }
}
