import ./game
import ./views/dealing { Dealing }
import ./views/scene { Scene }

view Page() {
  <div class="light page">
    <main>
      <div class="stage">
        <Scene donkey={game.donkey} round={game.round}/>
        <div class="felt"><Dealing/></div>
      </div>
    </main>
  </div>
}
