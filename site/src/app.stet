import widgets/dialog
import widgets/toasts
import widgets/tooltips
import ./fair { Fair }
import ./game
import ./keys
import ./links
import ./player
import ./sheets
import ./sound
import ./views/fair_bar { FairBar }
import ./views/help { Help }
import ./views/masthead { Masthead }
import ./views/notebook_page { NotebookPage }
import ./views/results { Results }
import ./views/stage { Stage }

// No handler starts a fair or takes a step in one, except by way of these functions.
claim never uses Fair.new except [game.resume, game.start_new_fair]
claim never uses Fair.play except [game.resume, game.play, game.follow_other_tab]

// Only the sound's setting is stored before the saved play is back.
claim never uses Storage.set except [game.save, sound.toggle]
claim before game.save(_) { game.is_ready returned true }

// A fair that's under way is left only if the player agrees.
claim before game.start_new_fair() {
  Fair.is_under_way returned false or dialog.confirm returned true
}

// Until the game is ready its fair may be a wrong guess at the latest, which mustn't become a link.
task keep_address {
  run while game.is_ready()
  restart on game.number, links.linked_number()

  links.show_in_address(game.number)
}

view Page() {
  <div class="light page" on.keydown={keys.press(event)}>
    <Masthead/>
    <main aria-busy={not game.is_ready()}>
      <Stage/>
      <NotebookPage round={game.round} on.move={player.ask(:move(value))}/>
    </main>
    <FairBar/>
    if sheets.open == :help { <Help/> }
    if sheets.open == :results { <Results/> }
    <dialog.ConfirmDialog/>
    <toasts.ToastList/>
    <tooltips.Tooltips/>
  </div>
}
