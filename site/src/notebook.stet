// The player's notebook. It's told only what anyone watching the donkey could see.
import ./food { Tastes, all_tastes }
import ./stacks { Ears, Patience, Stacks }

// What the donkey did when a card had been added.
pub data Sighting { stacks: Stacks, ears: Ears, stayed: Bool }

pub fn Sighting.ears_fit(self, tastes: Tastes) -> Bool { @stacks.ears(tastes) == @ears }

pub fn Sighting.hooves_fit(self, tastes: Tastes, patience: Patience) -> Bool {
  @stacks.are_balanced(tastes, patience) == @stayed
}

// A set of tastes that's still in the notebook is called a dot, since that's how it's drawn.
pub type Notebook { pub readonly sightings: List<Sighting>, pub readonly dots: List<Tastes> }
  // It keeps every set of tastes that fits the ears so far, and no other.
  claim every tastes: Tastes {
    @dots.has(tastes) == every sighting in @sightings { sighting.ears_fit(tastes) }
  }
  // None is there twice, which would skew the tally and the odds.
  claim @dots.all_distinct(tastes => tastes)

pub fn Notebook.new() -> Notebook { Notebook { sightings: [], dots: all_tastes() } }

pub fn Notebook.note(edit self, sighting: Sighting) {
  claim @sightings == old @sightings + [sighting]

  @sightings.push(sighting)
  @dots.retain(tastes => sighting.ears_fit(tastes))
}

// The notebook as it was when it had only this many sightings.
pub fn Notebook.as_of(self, count: Size) -> Notebook {
  require count <= @sightings.size
  claim result.sightings == @sightings[..count]

  sightings = @sightings[..count]
  dots = all_tastes().filter(tastes => sightings.all(sighting => sighting.ears_fit(tastes)))
  Notebook { sightings, dots }
}

// A dot is solid if it also explains why the donkey stayed or walked, and otherwise it's hollow.
// Ears can't tell mild tastes from strong ones in the same proportions, but a donkey with the
// strong ones would have left sooner.
pub fn Notebook.solid_dots(self, patience: Patience) -> List<Tastes> {
  claim every tastes: Tastes {
    result.has(tastes) == every sighting in @sightings {
      sighting.ears_fit(tastes) and sighting.hooves_fit(tastes, patience)
    }
  }

  claim result.all_distinct(tastes => tastes)

  @dots.filter(tastes => @sightings.all(sighting => sighting.hooves_fit(tastes, patience)))
}

pub fn Notebook.is_solid(self, tastes: Tastes, patience: Patience) -> Bool {
  claim result == @solid_dots(patience).has(tastes)

  @sightings.all(sighting => sighting.ears_fit(tastes) and sighting.hooves_fit(tastes, patience))
}
