// The computer's turn in a duel, whether that's the one in play or one that's only tried out.
import ./chart { Choice }
import ./computer
import ./game { Game }
import ./messages
import ./position { position_of }

// Plays the turn where the player can see it.
pub fn play_computer_turn(edit duel: Game) {
  // All that it shows is the public picture, its side and its letter.
  claim {
    lines = Console.print.calls
    lines.size == 2
      and lines[0].args.t == messages.public_picture(old duel)
      and duel.turns.last() is some(turn)
      and lines[1].args.t == "{turn.side.title} crops to {turn.choice.letter}."
  }

  claim never uses Stdout except [Console.print]

  // It costs the player nothing.
  spec player = (old duel).mover().other()
  claim duel.probes_left(player) == (old duel).probes_left(player)

  Console.print(messages.public_picture(duel))
  side = duel.mover()
  choice = computer_choice(edit duel)
  duel.crop(choice)
  Console.print(messages.crop_made(side, choice))
}

// Plays up to the crop, and returns it. It can use no port, so it can't give a probe away.
pub fn computer_choice(edit duel: Game) -> Choice uses nothing {
  claim duel.view == old duel.view and duel.turns == old duel.turns
  claim duel.probes_left(duel.mover().other()) == (old duel).probes_left(duel.mover().other())

  // Each probe and the crop are what the computer chose from its own sight of the duel.
  claim before Game.buy_probe(buyer, choice) {
    computer.next_action(buyer.sight()) == :probe(choice)
  }

  claim computer.next_action(duel.sight()) == :crop(result)

  // Its answer depends on nothing but the position, so it's the same in a look-back as in play.
  claim if (old duel).is_at_turn_start() {
    player = duel.mover().other()
    position_of(duel, player).after_crop(result) == position_of(old duel, player).after_answer()
  }

  // It always comes to a crop, and never by way of a probe that it can't pay for.
  claim terminates
  claim Game.buy_probe never failed

  prove if duel.is_at_turn_start() {
    duel.sight() == position_of(duel, duel.mover().other()).computer_sight()
  }

  loop {
    decreases duel.probes_left(duel.mover())
    invariant position.answer(duel.view, duel.sight())
      == position.answer(duel.view, (old duel).sight())

    sight = duel.sight()
    match computer.next_action(sight) {
      :probe(choice) => {
        duel.buy_probe(choice) catch _ { panic("the computer overspent") }
        prove duel.sight() == game.sight_after_probe(duel.view, sight, choice)
        prove position.answer(duel.view, sight)
          == position.answer(duel.view, game.sight_after_probe(duel.view, sight, choice))
      }
      :crop(choice) => return choice
    }
  }
}
