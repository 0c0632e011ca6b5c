// The keyboard's shortcuts.
import widgets/shortcuts { Command }
import ./half { Use }
import ./session

pub type Shortcut = pick(position: Int) | play(Use)

pub const commands: List<Command<Shortcut>> = [
  Command { id: :pick(0), label: "Pick your first card", keys: "1" },
  Command { id: :pick(1), label: "Pick your second card", keys: "2" },
  Command { id: :pick(2), label: "Pick your third card", keys: "3" },
  Command { id: :pick(3), label: "Pick your fourth card", keys: "4" },
  Command { id: :play(:build), label: "Build the card", keys: "b" },
  Command { id: :play(:hang), label: "Hang the card", keys: "h" },
]

var listener = shortcuts.Listener()

pub fn press(event: KeyEvent) {
  shortcut = @listener.press(event, commands) else return
  match shortcut {
    :pick(position) => if session.seat.hand.get(position) is some(card) { session.pick_up(card) }
    :play(use) => session.play_selected(use)
  }
}
