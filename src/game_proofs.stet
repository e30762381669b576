// Rules of the duel that take several calls to state. These are here only to be proved, and nothing
// calls them.
part of game

// What the other side has probed makes no difference to what a player sees.
pub proof fn probes_are_private(one_duel: Game, other_duel: Game) {
  require one_duel.view == other_duel.view and one_duel.is_same_for(one_duel.mover(), other_duel)

  claim one_duel.sight() == other_duel.sight()

  spec side = one_duel.mover()
  spec own = one_duel.purchases.filter(paid => paid.side == side)

  // Both duels count the player's probes from the same list.
  prove one_duel.purchases.count(paid => paid.side == side) == own.size
  prove other_duel.purchases.count(paid => paid.side == side) == own.size
  prove every choice: Choice {
    one_duel.has_paid_for(choice) == own.has(Purchase { side, turn: one_duel.turns.size, choice })
  }

  prove every choice: Choice {
    other_duel.has_paid_for(choice) == own.has(Purchase { side, turn: one_duel.turns.size, choice })
  }
}

// A probe foretells the next picture. Its center is the verdict if that crop is the last, and
// what's under a letter is the verdict if that letter is then chosen as the last.
//
// A `proof fn` can't make a crop, so this is an ordinary function that's proved to return true.
pub fn probes_never_lie(take duel: Game, first: Choice, second: Choice) -> Bool {
  require not duel.is_over()
  claim result

  found = duel.sight().probe(first) else return true
  duel.crop(first)
  if duel.chart != found.chart { return false }
  if duel.is_over() { return duel.winner() == found.center }
  duel.crop(second)
  not duel.is_over() or duel.winner() == found.under(second)
}
