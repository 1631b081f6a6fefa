import widgets/dialog
import widgets/toasts
import widgets/tooltips
import ./game
import ./keys
import ./views/fair_bar { FairBar }
import ./views/help { Help }
import ./views/masthead { Masthead }
import ./views/notebook_page { NotebookPage }
import ./views/results { Results }
import ./views/stage { Stage }

view Page() {
  <div class="light page" on.keydown={keys.press(event)}>
    <Masthead/>
    <main>
      <Stage/>
      <NotebookPage round={game.round}/>
    </main>
    <FairBar/>
    if game.sheet == :help { <Help/> }
    if game.sheet == :results { <Results/> }
    <dialog.ConfirmDialog/>
    <toasts.ToastList/>
    <tooltips.Tooltips/>
  </div>
}
