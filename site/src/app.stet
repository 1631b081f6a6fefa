import ./fair { Fair }
import ./views/scene { Scene }

view Page() {
  live first = Fair(1)

  <main class="light">
    <Scene donkey={@first.donkey} round={@first.round}/>
  </main>
}
