// The computer's turn in a duel, whether that's the one in play or one that's only tried out.
import ./chart { Choice }
import ./computer
import ./game { Game }

// Plays up to the crop, and returns it. It can use no port, so it can't give a probe away.
pub fn computer_choice(edit duel: Game) -> Choice uses nothing {
  claim duel.view == old duel.view and duel.turns == old duel.turns

  // Each probe and the crop are what the computer chose from its own sight of the duel.
  claim before Game.buy_probe(buyer, choice) {
    computer.next_action(buyer.sight()) == :probe(choice)
  }

  claim computer.next_action(duel.sight()) == :crop(result)

  // It always comes to a crop, and never by way of a probe that it can't pay for.
  claim terminates
  claim Game.buy_probe never failed

  loop {
    decreases duel.probes_left(duel.mover())

    match computer.next_action(duel.sight()) {
      :probe(choice) => duel.buy_probe(choice) catch _ { panic("the computer overspent") }
      :crop(choice) => return choice
    }
  }
}
