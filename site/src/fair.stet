// A fair is a whole game: one round with each donkey. Its number fixes all its tastes and cards.
import json { Json }
import random { Rng }
import ./cards { deal_deck }
import ./donkeys { Donkey }
import ./food { all_tastes }
import ./round { Move, Round }

pub const fair_count = 999_999

pub type FairNumber = Int where 1 <= it <= fair_count
pub type Step = move(Move) | next_donkey
pub Step is Json

// Every set of tastes is equally likely, which the odds rely on.
pub fn deal_round(number: FairNumber, donkey: Donkey) -> Round {
  var rng = random.stream(number, Int(donkey))
  tastes = rng.choice(all_tastes()) else panic("there are always tastes to choose from")
  Round(tastes, deal_deck(edit rng), donkey.patience, donkey.stake)
}

pub type Fair {
  pub readonly number: FairNumber,
  pub readonly donkey: Donkey,
  pub readonly round: Round,
  pub readonly steps: List<Step> = [],
  earlier_rounds: List<Round> = [],
}

pub fn Fair.new(number: FairNumber) -> Fair {
  Fair { number, donkey: :clover, round: deal_round(number, :clover) }
}

pub fn Fair.is_over(self) -> Bool { @round.is_over() and @donkey.next() is none }

// This is none until the donkey's round is over.
pub fn Fair.finished_round(self, donkey: Donkey) -> Round? {
  if donkey == @donkey and @round.is_over() { @round } else { @earlier_rounds.get(Int(donkey)) }
}

pub fn Fair.purse(self) -> Int { @earlier_rounds.sum(winnings) + winnings(@round) }

fn winnings(round: Round) -> Int {
  if round.phase == :banked { round.pot } else { 0 }
}

pub fn Fair.allows(self, step: Step) -> Bool {
  match step {
    :move(move) => @round.allows(move)
    :next_donkey => @round.is_over() and not @is_over()
  }
}

// A step that isn't allowed does nothing.
pub fn Fair.play(edit self, step: Step) {
  // Banking pays the pot into the purse once, and nothing else changes the purse.
  claim @purse()
    == old @purse() + if step == :move(:bank) and old @allows(step) { old @round.pot } else { 0 }

  if not @allows(step) { return }
  @steps.push(step)
  match step {
    :move(move) => @round.play(move)
    :next_donkey => if @donkey.next() is some(next) {
      @earlier_rounds.push(replace(edit @round, deal_round(@number, next)))
      @donkey = next
    }
  }
}
