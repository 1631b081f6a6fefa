// What's kept between visits. A fair is saved as its number and the steps that were taken, and is
// restored by playing them again, so nothing that's saved can get round the rules.
import json { Json }
import ./fair { Fair, FairNumber, Step }

const fairs_kept = 20

data SavedFair { number: FairNumber, steps: List<Step> }
SavedFair is Json

// The fair that was played most recently comes last.
pub type Diary { fairs: List<SavedFair> = [], pub readonly best: Int = 0 }
pub Diary is Json

pub fn Diary.new() -> Diary {
  claim result.best == 0 and result.latest_number() is none

  Diary {}
}

// Whether a saved text can be read with nothing left out.
pub fn is_intact(text: Str) -> Bool { json.try_decode<Diary>(text) is not none }

// Each of these skips the fields that it doesn't name, however damaged they are.
data AnyObject is Json {}
data FairsAlone is Json { fairs: List<json.RawJson> }
data BestAlone is Json { best: Int }

// Keeps each fair that can be read, and the best score if it can. It's none unless the text is a
// JSON object.
pub fn Diary.salvage(text: Str) -> Diary? {
  // A diary with nothing wrong is read just as it was saved.
  claim if is_intact(text) { result == json.try_decode<Diary>(text) }

  if json.try_decode<Diary>(text) is some(whole) { return whole }
  if json.try_decode<AnyObject>(text) is none { return none }
  entries = json.try_decode<FairsAlone>(text)?.fairs else []
  Diary {
    fairs: entries.filter_map(entry => json.try_decode<SavedFair>(entry.text())),
    best: json.try_decode<BestAlone>(text)?.best else 0,
  }
}

pub fn Diary.latest_number(self) -> FairNumber? { @fairs.last()?.number }

pub fn Diary.record(edit self, fair: Fair) {
  claim @best >= old @best

  // Only a finished fair can set the best score, and it does whenever its purse is larger.
  claim @best == old @best or (fair.is_over() and @best == fair.purse())
  claim if fair.is_over() { @best >= fair.purse() }

  // A copy that has fallen behind never takes back a saved step. Any other is saved as it stands.
  claim if fair.steps.is_prefix_of(old @steps_of(fair.number)) {
    @steps_of(fair.number) == old @steps_of(fair.number)
  } else {
    @steps_of(fair.number) == fair.steps
  }

  // The fair is there once, as the latest.
  claim @latest_number() == fair.number
  claim @fairs.count(saved => saved.number == fair.number) == 1

  // The others that have moves stay as they were, but the oldest makes way for a twenty-first.
  claim {
    others =
      (old @fairs).filter(saved => saved.number != fair.number and not saved.steps.is_empty())
    has_room = others.size < 20 or @steps_of(fair.number).is_empty()
    @fairs[..@fairs.size - 1] == if has_room { others } else { others[1..] }
  }

  known = @steps_of(fair.number)
  is_behind = known.size > fair.steps.size and known[..fair.steps.size] == fair.steps
  steps = if is_behind { known } else { fair.steps }
  @fairs.retain(saved => saved.number != fair.number and not saved.steps.is_empty())
  @fairs.push(SavedFair { number: fair.number, steps })
  if @fairs.size > fairs_kept and not steps.is_empty() { _ = @fairs.remove(0) }
  if fair.is_over() { @best = max(@best, fair.purse()) }
}

pub fn Diary.steps_of(self, number: FairNumber) -> List<Step> {
  @fairs.first_where(saved => saved.number == number)?.steps else []
}

// The fair as it was left, or from its start if it isn't in the diary.
pub fn Diary.resume(self, number: FairNumber) -> Fair {
  claim result.number == number

  var resumed = Fair(number)
  resumed.catch_up(@steps_of(number))
  resumed
}
