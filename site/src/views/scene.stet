// The picture of a round: the donkey in its meadow, between the two stacks.
import ../donkeys { Donkey }
import ../round { Round }
import ../stacks { Side }
import ../words
import ./cart { Cart }
import ./donkey_art { DonkeyArt }
import ./meadow { Meadow }

pub view Scene(donkey: Donkey, round: Round, on.choose: Side) {
  <svg
    class="scene hour-{Int(donkey)}"
    viewBox="0 0 800 400"
    role="img"
    aria-label="{donkey.title}, with ears {words.posture(round.ears())}. Left stack: {round.stacks.left.describe()}. Right stack: {round.stacks.right.describe()}."
  >
    <Meadow/>
    <g transform="translate(400 380)">
      <DonkeyArt
        key={donkey.name}
        donkey={donkey}
        ears={round.ears()}
        has_walked={round.phase == :walked}
      />
    </g>
    <g transform="translate(150 380)">
      <Cart round={round} side={:left} on.choose={on.choose(:left)}/>
    </g>
    <g transform="translate(650 380)">
      <Cart round={round} side={:right} on.choose={on.choose(:right)}/>
    </g>
    if donkey == :clover and round.turns.is_empty() { <Introduction/> }
    if round.phase == :banked { <CoinShower count={4 * round.turns.size}/> }
    if round.phase == :walked {
      <Bray x={if round.ears() == :left { 490 } else { 310 }}/>
    }
  </svg>
}

// The first donkey explains the game, while there's still room above the carts.
view Introduction() {
  <g class="speech">
    <path d="M44 78h242q18 0 18 18v50l30 22-30 2q0 18-18 18H44q-18 0-18-18V96q0-18 18-18z"/>
    <text x="165" y="112">"My tastes are secret,"</text>
    <text x="165" y="140">"and I may even dislike"</text>
    <text x="165" y="168">"some foods."</text>
    <path d="M756 78H514q-18 0-18 18v50l-30 22 30 2q0 18 18 18h242q18 0 18-18V96q0-18-18-18z"/>
    <text x="635" y="112">"My ears lean to the better"</text>
    <text x="635" y="140">"stack. If it’s much better,"</text>
    <text x="635" y="168">"I’m off, and so is your pot!"</text>
  </g>
}

view CoinShower(count: Int) {
  <g class="shower">
    // The multipliers just scatter the coins, across the sky and over a second.
    for coin in 0..count {
      <circle
        cx={(330 + coin * 173) % 800}
        cy="-20"
        r="12"
        style.animation-delay="{coin * 277 % 1000}ms"
      />
    }
  </g>
}

view Bray(x: Int) {
  <g transform="translate({x} 150) rotate(-6)"><text class="bray">"Hee-haw!"</text></g>
}
