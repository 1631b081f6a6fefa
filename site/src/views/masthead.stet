// The top of the page: the title, how the fair has gone so far, and the purse.
import icons { Icon }
import ../donkeys { Donkey }
import ../game
import ../sheets
import ../sound

pub view Masthead() {
  <header>
    <h1>"Keep the Donkey " <em>"Undecided"</em></h1>
    <ol class="lineup" aria-label="The donkeys at this fair">
      for donkey in Donkey.all {
        <li aria-current={if donkey == game.donkey { "step" } else { "false" }}>
          <span>{donkey.title}</span>
          match game.current.finished_round(donkey) {
            some(round) if round.phase == :walked => <strong class="lost">"walked"</strong>
            some(round) => <strong class="won">"+{round.winnings()}"</strong>
            none => <strong>"pays ×{donkey.stake}"</strong>
          }
        </li>
      }
    </ol>
    <div class="corner">
      <p class="purse">
        <span class="coin"></span><strong>"{game.current.purse()}"</strong>" banked"
      </p>
      <SoundButton/>
      <button
        class="chalk icon"
        aria-label="How to play"
        data-tip="How to play"
        on.click={sheets.show(:help)}
      >
        <Icon name={icons.circle_question_mark}/>
      </button>
    </div>
  </header>
}

view SoundButton() {
  live label = if sound.is_on { "Turn the sound off" } else { "Turn the sound on" }

  <button class="chalk icon" aria-label={@label} data-tip={@label} on.click={sound.toggle()}>
    <Icon name={if sound.is_on { icons.volume_2 } else { icons.volume_x }}/>
  </button>
}
