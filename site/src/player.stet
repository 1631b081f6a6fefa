// What the player can ask of a fair. Every button, key and gesture that would change one comes
// here.
import widgets/dialog
import ./fair { Fair }
import ./game
import ./round { Move }
import ./sheets

// To go on is to leave a finished round for the next donkey, or after the last one for the results.
pub type Request = move(Move) | go_on | new_fair

pub fn ask(request: Request) {
  // Once the game is ready, no move is dropped on its way there.
  claim game.is_ready returned false or match request {
    :move(move) => game.play(step: :move(move)) called
    :go_on => game.play(step: :next_donkey) called or Fair.is_over returned true
    :new_fair => true
  }

  if not game.is_ready() { return }
  match request {
    :move(move) => game.play(:move(move))
    :go_on if game.current.is_over() => sheets.show(:results)
    :go_on => game.play(:next_donkey)
    :new_fair => leave_fair()
  }
}

action leave_fair() {
  skip if running

  if game.current.is_under_way()
      and not await dialog.confirm(
        "Leave this fair unfinished?",
        accept: "Leave",
        decline: "Stay",
      ) {
    return
  }

  game.start_new_fair()
  sheets.close()
}
