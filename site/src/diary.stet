// What's kept between visits. A fair is saved as its number and the steps that were taken, and is
// restored by playing them again, so nothing that's saved can get round the rules.
import json { Json }
import ./fair { Fair, FairNumber, Step }

const fairs_kept = 20

data SavedFair { number: FairNumber, steps: List<Step> }
SavedFair is Json

// The fair that was played most recently comes last.
pub type Diary { fairs: List<SavedFair> = [], pub readonly best: Int = 0 }
pub Diary is Json

pub fn Diary.new() -> Diary { Diary {} }

pub fn Diary.latest_number(self) -> FairNumber? { @fairs.last()?.number }

pub fn Diary.record(edit self, fair: Fair) {
  claim @best >= old @best

  @fairs.retain(saved => saved.number != fair.number)
  @fairs.push(SavedFair { number: fair.number, steps: fair.steps })
  if @fairs.size > fairs_kept { _ = @fairs.remove(0) }
  if fair.is_over() { @best = max(@best, fair.purse()) }
}

// The fair as it was left, or from its start if it isn't in the diary.
pub fn Diary.resume(self, number: FairNumber) -> Fair {
  var resumed = Fair(number)
  if @fairs.first_where(saved => saved.number == number) is some(saved) {
    for step in saved.steps { resumed.play(step) }
  }

  resumed
}
