// Which of the help and the results is open over the page.
import ./game

pub type Sheet = help | results

pub var open: Sheet? = none

// The results give away every round, so they're open only once the fair is over.
tested claim if @open == :results { game.current.is_over() }

pub fn show(sheet: Sheet) { @open = sheet }

pub fn close() { @open = none }
