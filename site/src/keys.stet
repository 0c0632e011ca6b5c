// The keyboard's shortcuts.
import widgets/shortcuts { Command }
import ./half { Signal, Use, highest_height, lowest_height }
import ./session

pub type Shortcut = pick(position: Int) | play(Use) | set_signal(Signal) | toggle_insisting

pub const commands: List<Command<Shortcut>> = [
  Command { id: :pick(0), label: "Pick your first card", keys: "1" },
  Command { id: :pick(1), label: "Pick your second card", keys: "2" },
  Command { id: :pick(2), label: "Pick your third card", keys: "3" },
  Command { id: :pick(3), label: "Pick your fourth card", keys: "4" },
  Command { id: :play(:build), label: "Build the card", keys: "b" },
  Command { id: :play(:hang), label: "Hang the card", keys: "h" },
  Command { id: :toggle_insisting, label: "Turn Insist on or off", keys: "i" },
]

// The rules sum these up in a sentence, in place of ten more rows.
const flag_commands: List<Command<Shortcut>> = flag_shortcuts()

fn flag_shortcuts() -> List<Command<Shortcut>> {
  var found: List<Command<Shortcut>> = [
    Command { id: :set_signal(:follow_card), label: "Follow the card", keys: "f f" },
  ]
  for height in lowest_height..=highest_height {
    found.push(Command {
      id: :set_signal(:fly(height)),
      label: "Flag {height}",
      keys: "f {height}",
    })
  }

  found
}

var listener = shortcuts.Listener()

pub fn press(event: KeyEvent) {
  shortcut = @listener.press(event, commands + flag_commands) else return
  match shortcut {
    :pick(position) => if session.seat.hand.get(position) is some(card) { session.pick_up(card) }
    :play(use) => session.play_selected(use)
    :set_signal(signal) => session.set_signal(signal)
    :toggle_insisting => if not event.repeat { session.toggle_insisting() }
  }
}
