// The coins at stake: the pot with its Bank button, and the call.
import ../game
import ../player
import ../words { offer }

// Where the coins lie in the pot. Each balanced turn adds one.
const coin_spots = [
  (0, 2), (-16, 3), (16, 3), (-8, -6), (9, -6), (-25, -3), (25, -3), (-16, -13), (16, -13),
  (0, -17),
]

pub view Pot() {
  <div class="pot">
    <svg viewBox="-50 -28 100 92" role="img" aria-label="The pot holds {game.round.pot}">
      for (x, y) in coin_spots[..game.round.turns.size] key (x, y) {
        <circle cx={x} cy={y} r="9"/>
      }
      <path class="clay" d="M-32 10C-54 28-44 62-22 62H22C44 62 54 28 32 10z"/>
      <rect class="clay" x="-38" y="3" width="76" height="10" rx="5"/>
      <text key={game.round.pot} y="46">"{game.round.pot}"</text>
    </svg>
    <button
      class="gold bank"
      aria-disabled={not game.round.allows(:bank)}
      on.click={player.ask(:move(:bank))}
    >
      "Bank the pot"
    </button>
  </div>
}

pub view CallButton() {
  <div class="calling">
    <button
      class="call"
      aria-describedby="offer"
      aria-disabled={not game.round.allows(:call)}
      on.click={player.ask(:move(:call))}
    >
      "Call it"
    </button>
    <p id="offer" class="offer">
      if game.round.allows(:call) { {offer(game.round)} }
    </p>
  </div>
}
