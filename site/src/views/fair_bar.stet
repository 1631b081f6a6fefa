// The foot of the page, which is about the fair as a whole.
import icons { Icon }
import ../game
import ../links
import ../player
import ../words { coins }

pub view FairBar() {
  <footer>
    <span>"Fair no. {game.number}"</span>
    if game.best > 0 { <span class="best">"Your best: {coins(game.best)}"</span> }
    <button class="chalk small" on.click={links.copy_link(game.number)}>
      <Icon name={icons.link}/>"Challenge a friend"
    </button>
    <button class="chalk small" on.click={player.ask(:new_fair)}>
      <Icon name={icons.shuffle}/>"New fair"
    </button>
  </footer>
}
