// The foot of the page, which is about the fair as a whole.
import browser
import icons { Icon }
import widgets/dialog
import widgets/toasts
import ../game
import ../words { coins }

pub view FairBar() {
  <footer>
    <span>"Fair no. {game.current.number}"</span>
    if game.best > 0 { <span class="best">"Your best: {coins(game.best)}"</span> }
    <button class="chalk small" on.click={copy_link()}>
      <Icon name={icons.link}/>"Challenge a friend"
    </button>
    <button class="chalk small" on.click={ask_for_new_fair()}>
      <Icon name={icons.shuffle}/>"New fair"
    </button>
  </footer>
}

pub action copy_link() {
  skip if running

  // As the page opens, the address may not name the fair yet.
  link = "{window.location.origin}{window.location.pathname}?fair={game.current.number}"
  if await Clipboard.write(link) {
    toasts.show("Link copied. It deals the same donkeys and cards.", kind: :success)
  } else {
    toasts.show("The link couldn’t be copied. Send this page’s address instead.", kind: :error)
  }
}

pub action ask_for_new_fair() {
  skip if running

  if not game.is_ready() { return }
  if game.current.is_under_way()
      and not await dialog.confirm(
        "Leave this fair unfinished?",
        accept: "Leave",
        decline: "Stay",
      ) {
    return
  }

  game.start_new_fair()
}
