// The rules, for someone who hasn't played before.
import widgets/dialog
import widgets/shortcuts
import ../food { highest_taste, lowest_taste }
import ../keys
import ../sheets
import ../words { signed }

pub view Help() {
  <dialog.Dialog class="help" aria-label="How to play" on.close={sheets.close()}>
    <h2 tabindex="-1" autofocus>"How to play"</h2>
    <ol>
      <li>
        <strong>"Every donkey has secret tastes. "</strong>
        "A piece of hay, a carrot and a thistle are each worth a whole number from "
        "{signed(lowest_taste)} to {signed(highest_taste)}. Food that it dislikes makes a stack worse!"
      </li>
      <li>
        <strong>"Draw a card, and add it to a stack. "</strong>
        "The ears lean toward the better one, and your notebook works out what that could mean."
      </li>
      <li>
        <strong>"Keep the stacks close. "</strong>
        "If their worth differs by more than the donkey’s patience, it walks, and the pot is lost."
      </li>
      <li>
        <strong>"Bank before you draw. "</strong>
        "The cards grow, and so does their pay. If you’re stuck on one, peek at the odds for half its pay."
      </li>
      <li>
        <strong>"Follow a hunch, for free. "</strong>
        "Pick a solid dot in the notebook, or press Next hunch, to see the sums as if those were the tastes. "
        "Pick it again to clear it. You can’t change or clear a hunch with a card in hand."
      </li>
      <li>
        <strong>"Call it, instead of banking. "</strong>
        "If your hunch has all three tastes right, you bank double the pot, and otherwise half, rounded up. "
        "“1 in 11: 12 or 3” means that there are 11 solid dots, and you’d bank 12 if right or 3 if wrong."
      </li>
      <li>
        <strong>"Look back, for free. "</strong>
        "Point at a rung of the ladder, tap it or Tab to it, for a note of its card, where it went and the odds that you had. "
        "Once the round is over, the notes also show the cards that you missed, and how far apart each one that you placed left the stacks."
      </li>
      <li>
        <strong>"Beat Buridan over five donkeys. "</strong>
        "The old philosopher gets the same cards as you, but he peeks at every one. "
        "He calls instead of banking when just one or two solid dots are left."
      </li>
    </ol>
    <details class="wide-only">
      <summary>"Keys"</summary>
      <shortcuts.Sheet commands={keys.commands}/>
    </details>
    <button class="gold" on.click={sheets.close()}>"Back to the donkey"</button>
  </dialog.Dialog>
}
