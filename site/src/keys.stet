// The keyboard's shortcuts.
import widgets/shortcuts { Command }
import ./game
import ./player { Request }
import ./sheets

pub type Shortcut = ask(Request) | next_hunch | help

// This never changes, but as a constant it stops the proofs of app.stet's claims, which get stuck
// on its keys.
pub live commands: List<Command<Shortcut>> = [
  Command { id: :ask(:move(:draw)), label: "Draw a card", keys: "d" },
  Command { id: :ask(:move(:place(:left))), label: "Add it to the left", keys: "left" },
  Command { id: :ask(:move(:place(:right))), label: "Add it to the right", keys: "right" },
  Command { id: :ask(:move(:peek)), label: "Peek at the odds", keys: "p" },
  Command { id: :next_hunch, label: "Try the next hunch", keys: "h" },
  Command { id: :ask(:move(:bank)), label: "Bank the pot", keys: "b" },
  Command { id: :ask(:move(:call)), label: "Call your hunch", keys: "c" },
  Command { id: :ask(:go_on), label: "Meet the next donkey", keys: "n" },
  Command { id: :help, label: "Show this help", keys: "?" },
]

var listener = shortcuts.Listener()

pub fn press(event: KeyEvent) {
  shortcut = @listener.press(event, @commands) else return
  match shortcut {
    :ask(request) => player.ask(request)
    :next_hunch => player.ask(:move(game.next_hunch_move))
    :help => sheets.show(:help)
  }
}
