// The end of a fair: how the player did against Buridan.
import fields
import extra/data_table
import widgets/dialog
import ../donkeys { Donkey }
import ../game
import ../links
import ../player
import ../sheets
import ../words { coins, outcome }

data Line { donkey: Text, you: Text, buridan: Text }
Line is fields.Fields

table Placing | rosette: Str | headline: Str {
  won         | "1st"        | "You beat Buridan!"
  tied        | "Tie"        | "The judges can’t decide"
  lost        | "2nd"        | "Buridan takes the fair"
}

fn placing(yours: Int, his: Int) -> Placing {
  if yours > his { :won } else if yours == his { :tied } else { :lost }
}

pub view Results() {
  live yours = game.current.purse()
  live his = game.rival_rounds.sum(round => round.winnings())
  live result = placing(@yours, @his)

  <dialog.Dialog aria-label="Results" on.close={sheets.close()}>
    <div class="results">
      <Rosette result={@result}/>
      <h2>{@result.headline}</h2>
      <p class="totals">"You banked {coins(@yours)} to his {@his}, on the same cards."</p>
      <Scores/>
      <footer>
        <button class="gold" autofocus on.click={player.ask(:new_fair)}>"Play another fair"</button>
        <button on.click={links.copy_link(game.number)}>"Challenge a friend"</button>
        <button class="ghost" on.click={sheets.close()}>"Close"</button>
      </footer>
    </div>
  </dialog.Dialog>
}

view Scores() {
  live lines = Donkey.all.filter_map(donkey => Line {
    donkey: donkey.title,
    you: outcome(try game.current.finished_round(donkey)),
    buridan: outcome(game.rival_rounds[Int(donkey)]),
  })

  live columns = [
    data_table.column("donkey", "Donkey", sortable: false),
    data_table.column("you", "You", sortable: false),
    data_table.column("buridan", "Buridan", sortable: false),
  ]
  live scores = data_table.table(@lines, line => line.donkey, @columns)

  <data_table.Table table={@scores} label="Scores" cards={false}/>
}

view Rosette(result: Placing) {
  <svg class="rosette {result.name}" viewBox="-50 -46 100 120" aria-hidden="true">
    <path d="M-22 16l-14 50 16-7 9 13L2 22zM22 16l14 50-16-7-9 13L-2 22z"/>
    for pleat in 0..14 {
      <circle cy="-33" r="11" transform="rotate({pleat * 360 / 14})"/>
    }
    <circle class="center" r="29"/>
    <text y="8">{result.rosette}</text>
  </svg>
}
