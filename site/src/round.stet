// One round: one donkey, from its first card until the pot is banked or lost.
import json { Json }
import ./food { Mix, Tastes }
import ./notebook { Notebook, Clue }
import ./stacks { Ears, Patience, Side, Stacks }

// Every payment in a round is multiplied by its stake.
pub type Stake = Int where it >= 1

// To peek is to be shown the odds for the card in hand, which halves what that card pays. A hunch
// is a set of tastes that the player is trying out, and to call is to bet the pot on it.
pub type Move = draw | peek | place(Side) | bank | choose_hunch(Tastes) | clear_hunch | call
pub Move is Json

pub type Phase = between_cards | holding | banked | walked
pub data Turn { card: Mix, side: Side, coins: Int }

pub type Call = right | wrong

pub fn Call.pays(self, pot: Int) -> Int {
  if self == :right { 2 * pot } else { (pot + 1) / 2 }
}

// The tastes and the deck are private, so no other file can learn them until the round is over.
pub type Round {
  tastes: Tastes,
  deck: List<Mix>,
  pub readonly patience: Patience,
  pub readonly stake: Stake,
  pub readonly notebook: Notebook,
  pub readonly stacks: Stacks = Stacks {},
  pub readonly turns: List<Turn> = [],
  pub readonly pot: Int = 0,
  pub readonly phase: Phase = :between_cards,
  pub readonly has_peeked: Bool = false,
  pub readonly hunch: Tastes? = none,
  pub readonly has_just_lost_hunch: Bool = false,
  pub readonly call: Call? = none,
}
  // The donkey has walked exactly when the difference exceeds its patience.
  claim (@phase == :walked)
    == ((@tastes.worth(@stacks.left) - @tastes.worth(@stacks.right)).abs() > @patience)
  // The notebook has a truthful clue for each turn, and never loses the true tastes.
  claim @notebook.clues.size == @turns.size
  claim every clue in @notebook.clues {
    clue.ears_fit(@tastes) and clue.hooves_fit(@tastes, @patience)
  }
  claim @notebook.dots.has(@tastes)
  claim @stacks == (@notebook.clues.last()?.stacks else Stacks {})
  // A donkey that walks takes the whole pot, and nothing else ever takes from it.
  claim @pot == if @phase == :walked { 0 } else { @turns.sum(turn => turn.coins) }
  claim @pot >= 0
  claim if @phase == :holding { @turns.size < @deck.size }
  // A peek is only ever at the card in hand.
  claim if @has_peeked { @phase == :holding }
  // A hunch explains all that the donkey has done, unless that was to walk.
  claim if @hunch is some(hunch) and @phase != :walked { @notebook.is_solid(hunch, @patience) }
  claim if @has_just_lost_hunch { @hunch is none and @phase == :between_cards }
  // A call ends the round, and is right exactly when the hunch is the donkey's tastes.
  claim if @call is some(call) {
    @phase == :banked and @hunch is not none and (call == :right) == (@hunch == @tastes)
  }

pub fn Round.new(tastes: Tastes, take deck: List<Mix>, patience: Patience, stake: Stake) -> Round {
  claim result.tastes == tastes and result.deck == old deck
  claim result.patience == patience and result.stake == stake
  claim result.is_untouched()

  Round { tastes, deck, patience, stake, notebook: Notebook() }
}

pub spec fn Round.is_untouched(self) -> Bool {
  @phase == :between_cards
    and @stacks == Stacks {}
    and @pot == 0
    and @turns.is_empty()
    and @notebook.clues.is_empty()
    and @hunch is none
    and not @has_just_lost_hunch
}

pub spec fn Round.has_same_deal(self, other: Round) -> Bool {
  @tastes == other.tastes
    and @deck == other.deck
    and @patience == other.patience
    and @stake == other.stake
}

// Whether this is the other round, perhaps further on. No turn, draw or peek has been taken back,
// and nor has a hunch that was tried on the card in hand.
pub spec fn Round.continues(self, earlier: Round) -> Bool {
  @has_same_deal(earlier)
    and earlier.turns.is_prefix_of(@turns)
    and (if earlier.is_over() { self == earlier })
    and (if earlier.phase == :holding and @turns.size == earlier.turns.size {
      @phase == :holding
        and (@has_peeked or not earlier.has_peeked)
        and (@hunch == earlier.hunch or earlier.hunch is none)
    })
}

// Whether two rounds differ in nothing but their tastes and the cards that haven't been drawn.
pub spec fn Round.looks_like(self, other: Round) -> Bool {
  identical(other, Round { ..self, tastes: other.tastes, deck: other.deck })
    and @deck.size == other.deck.size
    and @card_in_hand() == other.card_in_hand()
}

pub spec fn Round.is_same_but_for_hunch(self, other: Round) -> Bool {
  identical(other, Round {
    ..self,
    hunch: other.hunch,
    has_just_lost_hunch: other.has_just_lost_hunch,
  })
}

pub spec fn Round.has_right_hunch(self) -> Bool { @hunch == @tastes }

pub spec fn Round.true_apart(self, stacks: Stacks) -> Int {
  (@tastes.worth(stacks.left) - @tastes.worth(stacks.right)).abs()
}

// This is for claims alone. As a spec function it couldn't be assumed to return, which proofs need.
pub fn Round.after(self, move: Move) -> Round {
  var round = self
  round.play(move)
  round
}

pub fn Round.is_over(self) -> Bool { @phase is :banked | :walked }

pub fn Round.ears(self) -> Ears {
  claim (result == :left) == (@tastes.worth(@stacks.left) > @tastes.worth(@stacks.right))
  claim (result == :right) == (@tastes.worth(@stacks.right) > @tastes.worth(@stacks.left))

  @stacks.ears(@tastes)
}

pub fn Round.card_in_hand(self) -> Mix? {
  claim (result is not none) == (@phase == :holding)

  // The cards come in the deck's order, so none is skipped or seen early.
  claim result is none or result == @deck.get(@turns.size)

  if @phase == :holding { @deck[@turns.size] } else { none }
}

pub fn Round.revealed_tastes(self) -> Tastes? {
  claim result == if @phase is :banked | :walked { some(@tastes) } else { none }

  if @is_over() { @tastes } else { none }
}

// The card that would have come next, if the player hadn't banked.
pub fn Round.forgone_card(self) -> Mix? {
  if @phase == :banked { @deck.get(@turns.size) } else { none }
}

// The card at this place in the round, if it's been drawn or the round is over.
pub fn Round.revealed_card(self, index: Size) -> Mix? {
  claim result
    == if index < @turns.size {
      some(@turns[index].card)
    } else if @phase is :banked | :walked or (@phase == :holding and index == @turns.size) {
      @deck.get(index)
    } else {
      none
    }

  if @turns.get(index) is some(turn) { return turn.card }
  if @is_over() { @deck.get(index) } else if index == @turns.size { @card_in_hand() } else { none }
}

// The tastes that explain all that the donkey has done.
pub fn Round.solid_dots(self) -> List<Tastes> {
  claim result.has(@tastes)
  claim if @hunch is some(hunch) and not @is_over() { result.has(hunch) }
  claim result.all_distinct(tastes => tastes)
  claim every tastes: Tastes {
    result.has(tastes) == every clue in @notebook.clues {
      clue.ears_fit(tastes) and clue.hooves_fit(tastes, @patience)
    }
  }

  @notebook.solid_dots(@patience)
}

// What the round's nth card adds to the pot, if it's placed without a peek.
pub fn Round.full_pay(self, card_number: Int) -> Int { 2 * card_number * @stake }

// What the card in hand, or else the next one, would add to the pot.
pub fn Round.pay(self) -> Int {
  full = @full_pay(@turns.size + 1)
  if @has_peeked { full / 2 } else { full }
}

// What the round has put in the purse.
pub fn Round.winnings(self) -> Int {
  claim if @phase != :banked {
    result == 0
  } else if @call is none {
    result == @pot
  } else if @hunch == @tastes {
    result == 2 * @pot
  } else {
    2 * result == @pot or 2 * result == @pot + 1
  }

  if @phase != :banked { return 0 }
  @call?.pays(@pot) else @pot
}

pub fn Round.allows(self, move: Move) -> Bool {
  match move {
    :draw => @phase == :between_cards and @turns.size < @deck.size
    :peek => @phase == :holding and not @has_peeked
    :place(_) => @phase == :holding
    :bank => @can_bank()
    :call => @can_bank() and @hunch is not none
    :choose_hunch(tastes) => @can_choose_hunch() and @notebook.is_solid(tastes, @patience)
    :clear_hunch => @phase == :between_cards and @hunch is not none
  }
}

fn Round.can_bank(self) -> Bool { @phase == :between_cards and @pot > 0 }

// Trying one hunch after another on the card in hand would be a free peek.
fn Round.can_choose_hunch(self) -> Bool {
  @phase == :between_cards or (@phase == :holding and @hunch is none)
}

// This is the only way to change a round. A move that isn't allowed does nothing.
pub fn Round.play(edit self, move: Move) {
  // No move changes the deal, or a round that's over.
  claim @tastes == old @tastes and @patience == old @patience and @stake == old @stake
  claim @deck == old @deck
  claim if old @is_over() or not old @allows(move) { identical(self, old self) }

  // A card is drawn just when the player asks, and then it has to be placed.
  claim if move == :draw and old @phase == :between_cards and old @turns.size < @deck.size {
    @phase == :holding
  }

  claim if @phase == :holding and old @phase != :holding { move == :draw }
  claim if old @phase == :holding and move is not :place(_) { @phase == :holding }

  // A peek starts only when it's asked for, and ends with its card.
  claim @has_peeked
    == (old @phase == :holding and @phase == :holding and (move == :peek or old @has_peeked))

  // The card goes on the chosen side, the notebook sees the ears, and a balanced turn pays.
  claim if move is :place(side) and old @card_in_hand() is some(card) {
    @stacks == (old @stacks).adding(card, side)
      and @notebook.clues
        == old @notebook.clues
          + [Clue { stacks: @stacks, ears: @ears(), stayed: @phase != :walked }]
      and (@phase == :walked or (@phase == :between_cards and @pot > old @pot))
  }

  // No other move touches the pot, the stacks or the notebook.
  claim if move is not :place(_) {
    @pot == old @pot and @stacks == old @stacks and identical(@notebook, old @notebook)
  }

  // The nth card pays 2 × n × the stake, or half of that after a peek, which is what was offered.
  claim if move is :place(_) and old @phase == :holding and @phase != :walked {
    paid = @pot - old @pot
    paid == (if old @has_peeked { 1 } else { 2 }) * @turns.size * @stake and paid == old @pay()
  }

  // Each placed card is recorded with its side and its pay, and earlier turns never change.
  claim if move is :place(side) and old @card_in_hand() is some(card) {
    coins = if @phase == :walked { 0 } else { old @pay() }
    @turns == old @turns + [Turn { card, side, coins }]
  } else {
    @turns == old @turns
  }

  // The pot is banked just when the player asks between cards, and never while it's empty.
  claim if old @phase == :between_cards and old @pot > 0 and move == :bank { @phase == :banked }
  claim if @phase == :banked and old @phase != :banked { move is :bank | :call and @pot > 0 }

  // A call is made just when it's asked for with a hunch, and the pot could have been banked.
  claim if not old @is_over() {
    (@call is not none) == (move == :call and old @allows(:bank) and old @hunch is not none)
  }

  // Only a solid dot can be chosen, and with a card in hand only if there's no hunch yet. A hunch
  // is cleared on request between cards, or when the donkey stays and it's no longer a solid dot.
  claim @hunch == match move {
    _ if old @is_over() or (old @hunch is not none and @phase == :holding) => old @hunch
    :choose_hunch(tastes) if @solid_dots().has(tastes) => some(tastes)
    :clear_hunch => none
    :place(_) if old @hunch is some(hunch) and not @is_over() and not @solid_dots().has(hunch) =>
      none
    else => old @hunch
  }

  // Choosing or clearing a hunch changes nothing else.
  claim if move is :choose_hunch(_) | :clear_hunch { @is_same_but_for_hunch(old self) }

  // The player is told that a hunch was ruled out just until the next move.
  claim if old @allows(move) {
    @has_just_lost_hunch == (move is :place(_) and old @hunch is not none and @hunch is none)
  }

  // Nobody who keeps a right hunch has it taken away, or loses by calling it.
  claim if old @hunch == @tastes and move is not :choose_hunch(_) | :clear_hunch {
    @hunch == @tastes and @call != :wrong
  }

  if not @allows(move) { return }
  @has_just_lost_hunch = false
  match move {
    :draw => @phase = :holding
    :peek => @has_peeked = true
    :place(side) => @place(side)
    :bank => @phase = :banked
    :choose_hunch(tastes) => @hunch = tastes
    :clear_hunch => @hunch = none
    :call => {
      @phase = :banked
      @call = if @hunch == @tastes { :right } else { :wrong }
    }
  }
}

fn Round.place(edit self, side: Side) {
  proved require @phase == :holding

  card = @deck[@turns.size]
  stacks = @stacks.adding(card, side)
  stayed = stacks.are_balanced(@tastes, @patience)
  coins = if stayed { @pay() } else { 0 }

  @stacks = stacks
  @notebook.add_clue(Clue { stacks, ears: stacks.ears(@tastes), stayed })
  @turns.push(Turn { card, side, coins })
  @pot = if stayed { @pot + coins } else { 0 }
  @phase = if stayed { :between_cards } else { :walked }
  @has_peeked = false
  if stayed and @hunch is some(hunch) and not @notebook.is_solid(hunch, @patience) {
    @hunch = none
    @has_just_lost_hunch = true
  }
}
