// The fair that's being played.
import router
import ./fair { Fair, FairNumber, Step, fair_count }

pub var current = Fair(linked_number() else random_number())
pub live round = @current.round
pub live donkey = @current.donkey

pub fn play(step: Step) { @current.play(step) }

fn linked_number() -> FairNumber? { FairNumber.of(try router.query("fair")?.to_int()) }

fn random_number() -> FairNumber { 1 + Random.below(fair_count) }
