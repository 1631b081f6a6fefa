// A rung for each card, which shows its pay and opens its note. Stet's tooltips and hover cards
// don't open for a tap, so the note has a panel of its own.
import widgets/floating { Placement }
import ../cards { card_sizes }
import ../fair { Fair }
import ../round { Round }
import ../notes { note }

const below = Placement { align: :center, gap: 8 }

var open_rung: Size? = none

pub view Ladder(round: Round) {
  // Reading a note never takes a step in a fair, starts one, or saves anything.
  claim never uses Fair.play
  claim never uses Fair.new
  claim never uses Storage

  // A finger can't stop pointing, and not every browser gives a tapped button the focus.
  task close_on_press_elsewhere {
    run while @open_rung is not none

    await Window.wait_for_press_outside(".ladder, #rung-note")
    @open_rung = none
  }

  task close_on_escape {
    run while @open_rung is not none

    await Window.wait_for_key("Escape")
    @open_rung = none
  }

  <div>
    <ol class="ladder" aria-label="What each card pays">
      for index in 0..card_sizes.size {
        <Rung round={round} index={index}/>
      }
    </ol>
    if @open_rung is some(index) {
      <floating.Panel
        key={index}
        id="rung-note"
        anchor={:element("#rung-{index}")}
        placement={below}
      >
        // The note may lie over a control, so it stays until a tap on it is over.
        <p
          class="note"
          role="presentation"
          on.mousedown={event.prevent_default()}
          on.click={@open_rung = none}
        >
          {note(round, index)}
        </p>
      </floating.Panel>
    }
  </div>
}

// The button is the same one all through the fair, so that it keeps the focus.
view Rung(round: Round, index: Size) {
  live coins = round.turns.get(index)?.coins
  live is_next = index == round.turns.size and not round.is_over()
  live pay = match @coins {
    some(0) => "lost"
    some(won) => "+{won}"
    none if @is_next => "+{round.pay()}"
    none => "+{round.full_pay(index + 1)}"
  }

  fn open() { @open_rung = index }

  fn close() {
    if @open_rung == index { @open_rung = none }
  }

  <li
    class.won={(@coins else 0) > 0}
    class.lost={@coins == 0}
    aria-current={if @is_next { "step" } else { none }}
  >
    <button
      id="rung-{index}"
      class="plain"
      aria-label="{@pay}. {note(round, index)}"
      on.pointerenter={if not event.touch { open() }}
      on.pointerleave={if not event.touch { close() }}
      on.focus={open()}
      on.blur={close()}
      on.click={open()}
    >
      {@pay}
    </button>
  </li>
}
