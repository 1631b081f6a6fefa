// The fair that's being played.
import ./buridan { Scorecard }
import ./diary { Diary }
import ./fair { Fair, FairNumber, Step, fair_count }
import ./hunch { next_hunch }
import ./links { linked_number }
import ./round { Move }
import ./saves { saved_play }
import ./sound
import ./tunes { tune_for }

live saved = saved_play(on.outside_change: follow_other_tab(), on.ready: replace_preview())

// Until the game is ready this is only a preview, from a diary that may be out of date.
pub var current = resume(wanted_number() else random_number())

pub live best = @saved.diary.best
pub live round = @current.round
pub live donkey = @current.donkey
pub live number = @current.number

pub live next_hunch_move = Move.choose_hunch(next_hunch(@round))

live rival = Scorecard(@number)

// Buridan's rounds, with just the donkeys whose secrets are out.
pub live rival_rounds = @rival.revealed_in(@current)

// This is a function so that claims can ask for it, since the prover can't follow a var.
pub fn is_ready() -> Bool { @saved.is_ready }

// If no fair is wanted, the one that the preview drew at random stays.
fn replace_preview() { @current = resume(wanted_number() else @number) }

fn wanted_number() -> FairNumber? { linked_number() else @saved.diary.latest_number() }

fn resume(number: FairNumber) -> Fair { @saved.diary.resume(number) }

pub fn play(step: Step) {
  // A step that's allowed is taken and saved, unless it was chosen from an out-of-date screen.
  claim take_missed_steps returned true
    or Fair.allows(step: step) returned false
    or (Fair.play(step: step) called and save called)

  // The copy comes first, because reading the diary again may itself move the fair on.
  var on_screen = @current
  @saved.read_again()
  if take_missed_steps(edit on_screen, @saved.diary) {
    @current = on_screen
    return
  }

  if not @current.allows(step) { return }
  @current.play(step)
  save(@current)
  if step is :move(move) { sound.play(tune_for(move, @current.round)) }
}

pub fn start_new_fair() {
  @current = Fair(unplayed_number())
  save(@current)
}

fn save(played: Fair) { @saved.record(played) }

// The diary may have lost this fair, or have an older copy, so the fair is never rebuilt from it.
fn follow_other_tab() { @current.catch_up(@saved.diary.steps_of(@number)) }

// A tab that's been asleep may not have heard of another's saves. Returns whether it was behind.
// It's passed the fair and the diary because the prover can't take a claim on those vars.
fn take_missed_steps(edit fair: Fair, diary: Diary) -> Bool {
  claim result == (fair.steps != old fair.steps)

  // A tab loses a move only if the diary has all of its steps, and more.
  claim if result {
    known = diary.steps_of(fair.number)
    (old fair.steps).is_prefix_of(known) and known != old fair.steps
  }

  shown = fair.steps.size
  fair.catch_up(diary.steps_of(fair.number))
  fair.steps.size > shown
}

fn random_number() -> FairNumber { 1 + Random.below(fair_count) }

fn unplayed_number() -> FairNumber {
  @saved.read_again()
  loop {
    candidate = random_number()
    if candidate != @number and @saved.diary.steps_of(candidate).is_empty() { return candidate }
  }
}
