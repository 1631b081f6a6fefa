// A fair is a whole game: one round with each donkey. Its number fixes all its tastes and cards.
import json { Json }
import random { Rng }
import ./cards { deal_deck }
import ./donkeys { Donkey }
import ./food { all_tastes }
import ./round { Move, Round }

pub const fair_count = 999_999

pub type FairNumber = Int where 1 <= it <= fair_count
pub type Step = move(Move) | next_donkey
pub Step is Json

// Every set of tastes is equally likely, which the odds rely on.
pub fn deal_round(number: FairNumber, donkey: Donkey) -> Round {
  claim is_with(result, donkey) and result.is_untouched()

  var rng = random.stream(number, Int(donkey))
  tastes = rng.choice(all_tastes()) else panic("there are always tastes to choose from")
  Round(tastes, deal_deck(edit rng), donkey.patience, donkey.stake)
}

spec fn is_with(round: Round, donkey: Donkey) -> Bool {
  round.patience == donkey.patience and round.stake == donkey.stake
}

pub type Fair {
  pub readonly number: FairNumber,
  pub readonly donkey: Donkey,
  pub readonly round: Round,
  pub readonly steps: List<Step> = [],
  earlier_rounds: List<Round> = [],
}
  // The round has its own donkey's patience and stake, and the deal that the number fixes.
  claim is_with(@round, @donkey)
  claim @round.has_same_deal(deal_round(@number, @donkey))
  // Each earlier donkey has had its own round, which was played to its end.
  claim @earlier_rounds.size == Int(@donkey)
  claim every round in @earlier_rounds { round.is_over() }
  claim every donkey: Donkey {
    if @earlier_rounds.get(Int(donkey)) is some(round) {
      round.has_same_deal(deal_round(@number, donkey))
    }
  }
  claim if @steps.is_empty() { @donkey == :clover and @round.is_untouched() }
  // A round that's under way is never dealt again or left.
  claim every method { @continues(old self) }

// Whether this is the other fair, perhaps further on.
pub spec fn Fair.continues(self, earlier: Fair) -> Bool {
  same_round = if @donkey == earlier.donkey {
    some(@round)
  } else {
    @earlier_rounds.get(Int(earlier.donkey))
  }

  @number == earlier.number
    and earlier.earlier_rounds.is_prefix_of(@earlier_rounds)
    and same_round is some(round)
    and round.continues(earlier.round)
}

pub fn Fair.new(number: FairNumber) -> Fair {
  claim result.number == number and result.donkey == :clover
  claim result.round.is_untouched() and result.steps.is_empty() and result.purse() == 0

  Fair { number, donkey: :clover, round: deal_round(number, :clover) }
}

pub fn Fair.is_over(self) -> Bool {
  claim result == every donkey: Donkey { @finished_round(donkey) is not none }

  @round.is_over() and @donkey.next() is none
}

pub fn Fair.is_under_way(self) -> Bool {
  claim result or @is_over() or (@donkey == :clover and @round.is_untouched())
  claim if @is_over() or @steps.is_empty() { not result }

  not @steps.is_empty() and not @is_over()
}

// This is none until the donkey's round is over.
pub fn Fair.finished_round(self, donkey: Donkey) -> Round? {
  claim if result is some(round) { round.is_over() }
  claim if result is some(round) { round.has_same_deal(deal_round(@number, donkey)) }
  claim (result is not none)
    == (Int(donkey) < Int(@donkey) or (donkey == @donkey and @round.is_over()))

  if donkey == @donkey and @round.is_over() { @round } else { @earlier_rounds.get(Int(donkey)) }
}

pub fn Fair.purse(self) -> Int {
  @earlier_rounds.sum(round => round.winnings()) + @round.winnings()
}

pub fn Fair.allows(self, step: Step) -> Bool {
  match step {
    :move(move) => @round.allows(move)
    :next_donkey => @round.is_over() and not @is_over()
  }
}

// A step that isn't allowed does nothing.
pub fn Fair.play(edit self, step: Step) {
  // Banking pays the pot into the purse once. A call pays double the pot if the hunch is the
  // donkey's tastes, and otherwise half, rounded up. Nothing else changes the purse.
  claim @purse() - old @purse() == match step {
    _ if not old @allows(step) => 0
    :move(:bank) => old @round.pot
    :move(:call) if old @round.hunch == @round.revealed_tastes() => 2 * old @round.pot
    :move(:call) => old @round.pot - old @round.pot / 2
    else => 0
  }

  // A move changes the round just as the round's own rules say, and the donkey stays.
  claim if step is :move(move) {
    @round == (old @round).after(move) and @donkey == old @donkey
  }

  // The next donkey comes exactly when it's asked for after a finished round, and starts afresh.
  claim if step == :next_donkey {
    if old @round.is_over() and old @donkey.next() is some(next) {
      @donkey == next and @round.is_untouched()
    } else {
      identical(self, old self)
    }
  }

  // Just the steps that were taken are recorded.
  claim if old @allows(step) { @steps == old @steps + [step] } else { identical(self, old self) }

  if not @allows(step) { return }
  @steps.push(step)
  match step {
    :move(move) => @round.play(move)
    :next_donkey => if @donkey.next() is some(next) {
      @earlier_rounds.push(replace(edit @round, deal_round(@number, next)))
      @donkey = next
    }
  }
}

// Takes the rest of a longer record's steps. One that's shorter, or went another way, is ignored.
pub fn Fair.catch_up(edit self, steps: [Step]) {
  claim if not (old @steps).is_prefix_of(steps) { identical(self, old self) }
  claim (old @steps).is_prefix_of(@steps)

  // A fair that's behind doesn't stay where it is, unless the record's next step breaks the rules.
  claim if (old @steps).is_prefix_of(steps) and steps.get(old @steps.size) is some(next) {
    if (old self).allows(next) { @steps.get(old @steps.size) == next }
  }

  taken = @steps.size
  if steps.size < taken or steps[..taken] != @steps { return }
  for done, step in steps[taken..] {
    invariant if done == 0 { identical(self, old self) }
    invariant if done > 0 and (old self).allows(steps[taken]) { @steps.get(taken) == steps[taken] }

    @play(step)
  }
}
