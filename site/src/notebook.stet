// The player's notebook. It's told only what anyone watching the donkey could see.
import ./food { Tastes, all_tastes }
import ./stacks { Ears, Patience, Stacks }

// What the donkey did when a card had been added.
pub data Clue { stacks: Stacks, ears: Ears, stayed: Bool }

pub fn Clue.ears_fit(self, tastes: Tastes) -> Bool { @stacks.ears(tastes) == @ears }

pub fn Clue.hooves_fit(self, tastes: Tastes, patience: Patience) -> Bool {
  @stacks.are_balanced(tastes, patience) == @stayed
}

// A set of tastes that's still in the notebook is called a dot, since that's how it's drawn.
pub type Notebook { pub readonly clues: List<Clue>, pub readonly dots: List<Tastes> }
  // It keeps every set of tastes that fits the ears so far, and no other.
  claim every tastes: Tastes {
    @dots.has(tastes) == every clue in @clues { clue.ears_fit(tastes) }
  }
  // None is there twice, which would skew the tally and the odds.
  claim @dots.all_distinct(tastes => tastes)

pub fn Notebook.new() -> Notebook { Notebook { clues: [], dots: all_tastes() } }

pub fn Notebook.add_clue(edit self, clue: Clue) {
  claim @clues == old @clues + [clue]

  @clues.push(clue)
  @dots.retain(tastes => clue.ears_fit(tastes))
}

// The notebook as it was when it had only this many clues.
pub fn Notebook.as_of(self, count: Size) -> Notebook {
  require count <= @clues.size
  claim result.clues == @clues[..count]

  clues = @clues[..count]
  dots = all_tastes().filter(tastes => clues.all(clue => clue.ears_fit(tastes)))
  Notebook { clues, dots }
}

// A dot is solid if it also explains why the donkey stayed or walked, and otherwise it's hollow.
// Ears can't tell mild tastes from strong ones in the same proportions, but a donkey with the
// strong ones would have left sooner.
pub fn Notebook.solid_dots(self, patience: Patience) -> List<Tastes> {
  claim every tastes: Tastes {
    result.has(tastes)
      == every clue in @clues { clue.ears_fit(tastes) and clue.hooves_fit(tastes, patience) }
  }

  claim result.all_distinct(tastes => tastes)

  @dots.filter(tastes => @clues.all(clue => clue.hooves_fit(tastes, patience)))
}

pub fn Notebook.is_solid(self, tastes: Tastes, patience: Patience) -> Bool {
  claim result == @solid_dots(patience).has(tastes)

  @clues.all(clue => clue.ears_fit(tastes) and clue.hooves_fit(tastes, patience))
}
