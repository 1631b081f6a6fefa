// The fair that's being played.
import router
import ./buridan
import ./donkeys { Donkey }
import ./fair { Fair, FairNumber, Step, deal_round, fair_count }

pub type Sheet = | results

pub var current = Fair(linked_number() else random_number())
pub var sheet: Sheet? = none

pub live round = @current.round
pub live donkey = @current.donkey
live number = @current.number

pub live rival_rounds =
  Donkey.all.map(each_donkey => buridan.play(deal_round(@number, each_donkey)))

pub fn play(step: Step) { @current.play(step) }

// Goes from a finished round to the next donkey, or after the last one to the results.
pub fn go_on() {
  if @current.is_over() { @sheet = :results } else { play(:next_donkey) }
}

pub fn close_sheet() { @sheet = none }

pub fn start_new_fair() {
  @current = Fair(random_number())
  close_sheet()
}

fn linked_number() -> FairNumber? { FairNumber.of(try router.query("fair")?.to_int()) }

fn random_number() -> FairNumber { 1 + Random.below(fair_count) }
