// The keyboard's shortcuts.
import widgets/shortcuts { Command }
import ./game
import ./round { Move }

pub type Shortcut = move(Move) | next_hunch | go_on | help

pub live commands: List<Command<Shortcut>> = [
  Command { id: :move(:draw), label: "Draw a card", keys: "d" },
  Command { id: :move(:place(:left)), label: "Add it to the left", keys: "left" },
  Command { id: :move(:place(:right)), label: "Add it to the right", keys: "right" },
  Command { id: :move(:peek), label: "Peek at the odds", keys: "p" },
  Command { id: :next_hunch, label: "Try the next hunch", keys: "h" },
  Command { id: :move(:bank), label: "Bank the pot", keys: "b" },
  Command { id: :move(:call), label: "Call your hunch", keys: "c" },
  Command { id: :go_on, label: "Meet the next donkey", keys: "n" },
  Command { id: :help, label: "Show this help", keys: "?" },
]

var listener = shortcuts.Listener()

pub fn press(event: KeyEvent) {
  shortcut = @listener.press(event, @commands) else return
  match shortcut {
    :move(move) => game.play(:move(move))
    :next_hunch => game.play(:move(game.next_hunch_move))
    :go_on => game.go_on()
    :help => game.show_help()
  }
}
