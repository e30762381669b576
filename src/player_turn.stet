// The player's turn in a duel.
import io
import system
import ./chart { Choice }
import ./command
import ./game { Game }
import ./messages
import ./sight { Action }

// How many different tiles have been paid for so far, on the turn that a claim is about.
pub spec fn tiles_paid_for() -> Int {
  Int(Game.buy_probe(_, :a) returned _)
    + Int(Game.buy_probe(_, :b) returned _)
    + Int(Game.buy_probe(_, :c) returned _)
}

// Plays up to the crop, and returns it, or none if the player leaves.
pub fn player_choice(edit duel: Game, edit input: io.Reader) -> Choice? {
  proved require duel.is_at_turn_start()
  claim duel.view == old duel.view and duel.turns == old duel.turns
  claim duel.probes_left(duel.mover().other()) == (old duel).probes_left(duel.mover().other())

  // Each tile that's probed costs one, and nothing that's typed gives one back.
  spec probes_at_start = (old duel).probes_left(old duel.mover())
  claim duel.probes_left(duel.mover()) == probes_at_start - tiles_paid_for()
  claim before messages.prompt(left) { left == probes_at_start - tiles_paid_for() }

  // A probe or a crop is made only when the latest line asked for it, so a mistyped one is free.
  claim before Game.buy_probe(_, choice) {
    last command.parse<Action> returned typed and typed == :move(:probe(choice))
  }

  claim if succeeds and result is some(choice) {
    last command.parse<Action> returned typed and typed == :move(:crop(choice))
  }

  // Only a probe changes the duel, so a recap can't.
  claim if Game.buy_probe never called { duel == old duel }

  // A recap is of this duel's crops, as the player whose turn it is knows them.
  claim before messages.recap(recapped, side) {
    recapped.turns == old duel.turns and side == old duel.mover()
  }

  // Nothing that's shown here can be made from the computer's count of probes.
  claim before Game.probes_left(_, side) { side == old duel.mover() }

  // A line that asks for a crop always ends the turn.
  claim before io.Reader.read_line(_, _) {
    not last command.parse<Action> returned some(:move(:crop(_)))
  }

  // Every line is read whole, however long, and none is passed over.
  claim before io.Reader.read_line(_, max_bytes) {
    max_bytes == system.no_limit
      and io.Reader.read_line.calls.size == command.parse<Action>.calls.size
  }

  claim before command.parse<Action>(line, _) {
    last io.Reader.read_line returned some(typed) and typed == line
  }

  // Nor does a mistyped line end the duel.
  claim if fails { io.Reader.read_line failed _ }
  claim if succeeds and result is none {
    last io.Reader.read_line returned none or last command.parse<Action> returned some(:quit)
  }

  loop {
    invariant duel.probes_left(duel.mover().other()) == (old duel).probes_left(duel.mover().other())
    invariant duel.probes_left(duel.mover()) == probes_at_start - tiles_paid_for()
    invariant every choice: Choice {
      (duel.sight().probe(choice) is not none) == (Game.buy_probe(_, choice) returned _)
    }

    Console.print(messages.prompt(duel.probes_left(duel.mover())))
    match command.parse<Action>(try input.read_line(), duel.mover()) {
      some(:move(:crop(choice))) => return choice
      some(:move(:probe(choice))) => Console.print(probe_for_player(edit duel, choice))
      some(:look) => Console.print(messages.public_picture(duel))
      some(:recap) => Console.print(messages.recap(duel, duel.mover()))
      some(:help) => Console.print(messages.help)
      some(:quit) => return none
      none => Console.print(messages.not_understood_on_turn)
    }
  }
}

fn probe_for_player(edit duel: Game, choice: Choice) -> Text {
  // The findings that are shown are that tile's, and this very duel has them on its books.
  claim result == match duel.sight().probe(choice) {
    some(found) => messages.findings(choice, found, game.crops - duel.turns.size)
    none => messages.no_probes_left
  }

  // A player who has a probe left is never refused.
  claim if (old duel).probes_left(old duel.mover()) > 0 { duel.sight().probe(choice) is not none }

  duel.buy_probe(choice) catch _ { return messages.no_probes_left }
  sight = duel.sight()
  found = sight.probe(choice) else panic("the probe was just paid for")
  messages.findings(choice, found, sight.crops_left)
}
