stet 56 sha384:658c0ceddce032c2ec93ad0d6c2df790ca35b82e3f3ce2910de0543e517042ed50e513aa28f6096ac7d51be6bb79e9c1

// The sites that the page may load from or send to. It checks each address against this as it runs (stet doc NEEDS, Pages).
limits site
  may connect to self

  // A view could learn a secret by dealing a round for itself, or by playing a copy to its end.
  only site/src/fair, site/src/buridan may use site/src/round.Round.play
  only site/src/fair, site/src/proofs/ may use site/src/round.Round.after
  only site/src/game may use site/src/fair.Fair.play, site/src/buridan.Scorecard.new, site/src/diary.Diary.resume
  only site/src/game, site/src/diary may use site/src/fair.Fair.new, site/src/fair.Fair.catch_up
  only site/src/buridan may use site/src/fair.deal_round
  only site/src/fair may use site/src/cards.deal_deck, random.stream

  // player.ask is where a press waits for the saved play, so nothing may go round it.
  only site/src/player may use site/src/game.play, site/src/game.start_new_fair

ui site/
