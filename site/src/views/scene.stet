// The picture of a round: the donkey in its meadow, between the two stacks.
import ../donkeys { Donkey }
import ../round { Round }
import ../words
import ./cart { Cart }
import ./donkey_art { DonkeyArt }
import ./meadow { Meadow }

pub view Scene(donkey: Donkey, round: Round) {
  <svg
    class="scene hour-{Int(donkey)}"
    viewBox="0 0 800 400"
    role="img"
    aria-label="{donkey.title}, with ears {words.posture(round.ears())}. Left stack: {round.stacks.left.describe()}. Right stack: {round.stacks.right.describe()}."
  >
    <Meadow/>
    <g transform="translate(400 380)">
      <DonkeyArt
        key={donkey.name}
        donkey={donkey}
        ears={round.ears()}
        has_walked={round.phase == :walked}
      />
    </g>
    <g transform="translate(150 380)"><Cart round={round} side={:left}/></g>
    <g transform="translate(650 380)"><Cart round={round} side={:right}/></g>
  </svg>
}
