// The player's turn in a duel.
import io
import ./chart { Choice }
import ./game { Game }
import ./messages
import ./prompt { Prompt, ask }
import ./sight { Action }

// How many different tiles have been paid for so far, on the turn that a claim is about.
spec fn tiles_paid_for() -> Int {
  Int(Game.buy_probe(_, :a) returned _)
    + Int(Game.buy_probe(_, :b) returned _)
    + Int(Game.buy_probe(_, :c) returned _)
}

// Returns false if the player leaves.
pub fn play_player_turn(edit duel: Game, edit input: io.Reader) -> Bool {
  proved require duel.is_at_turn_start()
  spec player = (old duel).mover()

  // The player is charged for just the tiles that they probe, and every count that they see is
  // true.
  claim duel.probes_left(player) == (old duel).probes_left(player) - tiles_paid_for()
  claim before messages.prompt(left) { left == (old duel).probes_left(player) - tiles_paid_for() }
  claim before messages.player_crop_made(_, used, _) { used == tiles_paid_for() }

  // Nothing that's shown could be changed by the computer's probes.
  claim before Console.print(text) {
    text == messages.public_picture(old duel)
      or text == messages.help
      or text == messages.not_understood_on_turn
      or (last probe_for_player returned shown and text == shown)
      or (last messages.recap returned shown and text == shown)
      or (last messages.prompt returned shown and text == shown)
      or (last messages.player_crop_made returned shown and text == shown)
  }

  claim never uses Stdout except [Console.print]
  claim before Game.probes_left(_, side) { side == player }
  claim before messages.recap(recapped, side) {
    recapped.turns == old duel.turns and side == player
  }

  picture = messages.public_picture(duel)
  Console.print(picture)
  side = duel.mover()
  probes_before = duel.probes_left(side)
  choice = player_choice(edit duel, picture, edit input) else return false
  duel.crop(choice)
  Console.print(messages.player_crop_made(side, probes_before - duel.probes_left(side), choice))
  true
}

// Plays up to the crop, and returns it, or none if the player leaves.
fn player_choice(edit duel: Game, picture: Str, edit input: io.Reader) -> Choice? {
  proved require duel.is_at_turn_start()
  claim duel.view == old duel.view and duel.turns == old duel.turns
  claim duel.probes_left(duel.mover().other()) == (old duel).probes_left(duel.mover().other())

  // Each tile that's probed costs one, and nothing that's typed gives one back.
  spec probes_at_start = (old duel).probes_left(old duel.mover())
  claim duel.probes_left(duel.mover()) == probes_at_start - tiles_paid_for()
  claim before messages.prompt(left) { left == probes_at_start - tiles_paid_for() }

  // A probe or a crop is made only when the player has just asked for it.
  claim before Game.buy_probe(_, choice) {
    last ask<Action> returned move and move == :probe(choice)
  }

  claim if succeeds {
    last ask<Action> returned move
      and move == if result is some(choice) { some(Action.crop(choice)) } else { none }
  }

  // They're asked again only after a probe.
  claim before ask<Action>(_, _, _, _) {
    if ask<Action> called { last ask<Action> returned some(:probe(_)) }
  }

  claim if fails { ask<Action> failed _ }

  // Only a probe changes the duel, so a recap can't.
  claim if Game.buy_probe never called { duel == old duel }

  loop {
    invariant duel.probes_left(duel.mover().other()) == (old duel).probes_left(duel.mover().other())
    invariant duel.probes_left(duel.mover()) == probes_at_start - tiles_paid_for()
    invariant every choice: Choice {
      (duel.sight().probe(choice) is not none) == (Game.buy_probe(_, choice) returned _)
    }

    question = messages.prompt(duel.probes_left(duel.mover()))
    prompt = Prompt { question, look: picture, not_understood: messages.not_understood_on_turn }
    match try ask<Action>(prompt, duel, duel.mover(), edit input) {
      :crop(choice) => return choice
      :probe(choice) => Console.print(probe_for_player(edit duel, choice))
    }
  }
}

fn probe_for_player(edit duel: Game, choice: Choice) -> Text {
  // The findings that are shown are that tile's, and this very duel has them on its books.
  claim result == match duel.sight().probe(choice) {
    some(found) => messages.findings(choice, found, game.crops - duel.turns.size)
    none => messages.no_probes_left
  }

  // A player who has a probe left is never refused.
  claim if (old duel).probes_left(old duel.mover()) > 0 { duel.sight().probe(choice) is not none }

  duel.buy_probe(choice) catch _ { return messages.no_probes_left }
  sight = duel.sight()
  found = sight.probe(choice) else panic("the probe was just paid for")
  messages.findings(choice, found, sight.crops_left)
}
