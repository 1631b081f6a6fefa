// The foot of the page, which is about the fair as a whole.
import icons { Icon }
import widgets/dialog
import ../game
import ../links
import ../words { coins }

pub view FairBar() {
  <footer>
    <span>"Fair no. {game.number}"</span>
    if game.best > 0 { <span class="best">"Your best: {coins(game.best)}"</span> }
    <button class="chalk small" on.click={links.copy_link(game.number)}>
      <Icon name={icons.link}/>"Challenge a friend"
    </button>
    <button class="chalk small" on.click={ask_for_new_fair()}>
      <Icon name={icons.shuffle}/>"New fair"
    </button>
  </footer>
}

pub action ask_for_new_fair() {
  skip if running

  if not game.is_ready() { return }
  if game.current.is_under_way()
      and not await dialog.confirm(
        "Leave this fair unfinished?",
        accept: "Leave",
        decline: "Stay",
      ) {
    return
  }

  game.start_new_fair()
}
