import widgets/tooltips
import ./game
import ./views/masthead { Masthead }
import ./views/notebook_page { NotebookPage }
import ./views/results { Results }
import ./views/stage { Stage }

view Page() {
  <div class="light page">
    <Masthead/>
    <main>
      <Stage/>
      <NotebookPage round={game.round}/>
    </main>
    if game.sheet == :results { <Results/> }
    <tooltips.Tooltips/>
  </div>
}
