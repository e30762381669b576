// Land or Sea Zoom: a cropping duel on a fractal coastline.
import cli
import io
import system
import ./chart { Choice }
import ./command { NextTry }
import ./computer_turn { computer_choice }
import ./game { Game }
import ./look_back
import ./messages
import ./plane { Terrain }
import ./position { position_of }
import ./sight { Action }

// A cropping duel against the computer, on the coast of the Mandelbrot set.
data Options {
  side: Terrain = :land,  // the side that you play
  seed: Int?,             // start from the same picture as an earlier duel
}

Options is cli.Cli { side as "--side", seed as "--seed N" }

// No other code makes a move, so the claims on these functions cover the whole duel. A look-back
// makes its moves on copies.
claim never uses Game.buy_probe except [computer_choice, player_choice]
claim never uses Game.crop except [play_turn, look_back.rows]

// The descent needs a finished duel. So during one, only a recap asks which tiles were probed, and
// only at the player's prompts.
claim never uses Game.probes_known_to except [messages.recap, messages.descent]
claim never uses messages.recap except [player_choice, next_try]

// Nothing that's printed between turns can count probes.
claim never uses Game.probes_left except [play_turn, look_back.rows]

// How many different tiles have been paid for so far, on the turn that a claim is about.
spec fn tiles_paid_for() -> Int {
  Int(Game.buy_probe(_, :a) returned _)
    + Int(Game.buy_probe(_, :b) returned _)
    + Int(Game.buy_probe(_, :c) returned _)
}

// Plays up to the crop, and returns it, or none if the player leaves.
fn player_choice(edit duel: Game, edit input: io.Reader) -> Choice? {
  proved require duel.is_at_turn_start()
  claim duel.view == old duel.view and duel.turns == old duel.turns
  claim duel.probes_left(duel.mover().other()) == (old duel).probes_left(duel.mover().other())

  // Each tile that's probed costs one, and nothing that's typed gives one back.
  spec probes_at_start = (old duel).probes_left(old duel.mover())
  claim duel.probes_left(duel.mover()) == probes_at_start - tiles_paid_for()
  claim before messages.prompt(left) { left == probes_at_start - tiles_paid_for() }

  // A probe or a crop is made only when the latest line asked for it, so a mistyped one is free.
  claim before Game.buy_probe(_, choice) {
    last command.parse<Action> returned typed and typed == :move(:probe(choice))
  }

  claim if succeeds and result is some(choice) {
    last command.parse<Action> returned typed and typed == :move(:crop(choice))
  }

  // Only a probe changes the duel, so a recap can't.
  claim if Game.buy_probe never called { duel == old duel }

  // A recap is of this duel's crops, as the player whose turn it is knows them.
  claim before messages.recap(recapped, side) {
    recapped.turns == old duel.turns and side == old duel.mover()
  }

  // Nothing that's shown here can be made from the computer's count of probes.
  claim before Game.probes_left(_, side) { side == old duel.mover() }

  // A line that asks for a crop always ends the turn.
  claim before io.Reader.read_line(_, _) {
    not last command.parse<Action> returned some(:move(:crop(_)))
  }

  // Every line is read whole, however long, and none is passed over.
  claim before io.Reader.read_line(_, max_bytes) {
    max_bytes == system.no_limit
      and io.Reader.read_line.calls.size == command.parse<Action>.calls.size
  }

  claim before command.parse<Action>(line, _) {
    last io.Reader.read_line returned some(typed) and typed == line
  }

  // Nor does a mistyped line end the duel.
  claim if fails { io.Reader.read_line failed _ }
  claim if succeeds and result is none {
    last io.Reader.read_line returned none or last command.parse<Action> returned some(:quit)
  }

  loop {
    invariant duel.probes_left(duel.mover().other()) == (old duel).probes_left(duel.mover().other())
    invariant duel.probes_left(duel.mover()) == probes_at_start - tiles_paid_for()
    invariant every choice: Choice {
      (duel.sight().probe(choice) is not none) == (Game.buy_probe(_, choice) returned _)
    }

    Console.print(messages.prompt(duel.probes_left(duel.mover())))
    match command.parse<Action>(try input.read_line(), duel.mover()) {
      some(:move(:crop(choice))) => return choice
      some(:move(:probe(choice))) => Console.print(probe_for_player(edit duel, choice))
      some(:look) => Console.print(messages.public_picture(duel))
      some(:recap) => Console.print(messages.recap(duel, duel.mover()))
      some(:help) => Console.print(messages.help)
      some(:quit) => return none
      none => Console.print(messages.not_understood_on_turn)
    }
  }
}

fn probe_for_player(edit duel: Game, choice: Choice) -> Text {
  // The findings that are shown are that tile's, and this very duel has them on its books.
  claim result == match duel.sight().probe(choice) {
    some(found) => messages.findings(choice, found, game.crops - duel.turns.size)
    none => messages.no_probes_left
  }

  // A player who has a probe left is never refused.
  claim if (old duel).probes_left(old duel.mover()) > 0 { duel.sight().probe(choice) is not none }

  duel.buy_probe(choice) catch _ { return messages.no_probes_left }
  sight = duel.sight()
  found = sight.probe(choice) else panic("the probe was just paid for")
  messages.findings(choice, found, sight.crops_left)
}

// Returns false if the player leaves.
fn play_turn(edit duel: Game, player: Terrain, edit input: io.Reader) -> Bool {
  proved require duel.is_at_turn_start()

  // A turn is one crop, chosen by the side whose turn it is.
  claim duel.turns.size == old duel.turns.size + if succeeds and result { 1 } else { 0 }
  claim before Game.crop(_, choice) {
    if old duel.mover() == player {
      last player_choice returned chosen and chosen == choice
    } else {
      last computer_choice returned chosen and chosen == choice
    }
  }

  // The player is never asked on the computer's turn, where a recap would name its probes.
  claim before player_choice(asked, _) { asked.mover() == player }

  // Whatever the player probes, it leads to the position that a look-back takes it to.
  claim if succeeds and result {
    start = position_of(old duel, player)
    duel.is_at_turn_start()
      and duel.turns.last() is some(turn)
      and position_of(duel, player)
        == if turn.side == player { start.after_crop(turn.choice) } else { start.after_answer() }
  }

  // The player is charged for their own probes and no others, and their crop says how many.
  claim duel.probes_left(player)
    == (old duel).probes_left(player)
      - if old duel.mover() == player { tiles_paid_for() } else { 0 }

  claim before messages.prompt(left) { left == (old duel).probes_left(player) - tiles_paid_for() }
  claim before messages.crop_made(_, used, _) {
    if old duel.mover() == player { used == tiles_paid_for() }
  }

  // It's cut short only if the player leaves, or their input fails.
  claim if succeeds and not result { last player_choice returned none }
  claim if fails { player_choice failed _ }

  // All that the computer's turn shows is the public picture, its side and its letter.
  claim if old duel.mover() != player {
    lines = Console.print.calls
    lines.size == 2
      and lines[0].args.t == messages.public_picture(old duel)
      and duel.turns.last() is some(turn)
      and lines[1].args.t == "{turn.side.title} crops to {turn.choice.letter}."
  }

  // Nor does the player's turn show anything that the computer's probes could change.
  claim before Console.print(text) {
    text == messages.public_picture(old duel)
      or text == messages.help
      or text == messages.not_understood_on_turn
      or (last probe_for_player returned shown and text == shown)
      or (last messages.recap returned shown and text == shown)
      or (last messages.prompt returned shown and text == shown)
      or (last messages.crop_made returned shown and text == shown)
  }

  claim never uses Stdout except [Console.print]

  Console.print(messages.public_picture(duel))
  side = duel.mover()

  // The computer's count could give away what it found, so only the player's probes are counted.
  probes_before = duel.probes_left(player)
  choice = if side == player {
    player_choice(edit duel, edit input) else return false
  } else {
    computer_choice(edit duel)
  }

  duel.crop(choice)
  Console.print(messages.crop_made(side, probes_before - duel.probes_left(player), choice))
  true
}

// Returns the winner, or none if the player leaves.
fn play(edit duel: Game, player: Terrain, edit input: io.Reader) -> Terrain? {
  proved require duel.is_at_turn_start()
  claim if succeeds { result == duel.winner() }

  // Only a turn changes the duel, so a probe stays paid for.
  claim before play_turn(start, side, _) {
    side == player
      and if play_turn called {
        last play_turn(left, _, _) returned _ and start == left
      } else {
        start == old duel
      }
  }

  claim if succeeds and play_turn called { last play_turn(left, _, _) returned _ and duel == left }

  // The duel is left unfinished only if a turn was cut short.
  claim if succeeds and result is none { last play_turn returned false }
  claim if fails { play_turn failed _ }

  // Nothing is shown between turns, or on standard error.
  claim never uses Stdout except [play_turn]
  claim never uses Log

  while not duel.is_over() {
    if not play_turn(edit duel, player, edit input) { return none }
  }

  duel.winner()
}

// Shows the look-back, and returns the try that the player asks for, or none if they leave.
fn next_try(duel: Game, looking_back: Str, player: Terrain, edit input: io.Reader) -> NextTry? {
  // There's another try only when the latest line asked for it, and such a line always gets one.
  claim if succeeds and result is some(next) {
    last command.parse<NextTry> returned typed and typed == :move(next)
  }

  claim before io.Reader.read_line(_, _) { not last command.parse<NextTry> returned some(:move(_)) }

  // Every line is read whole, and none is passed over.
  claim before io.Reader.read_line(_, max_bytes) {
    max_bytes == system.no_limit
      and io.Reader.read_line.calls.size == command.parse<NextTry>.calls.size
  }

  claim before command.parse<NextTry>(line, side) {
    side == player and last io.Reader.read_line returned some(typed) and typed == line
  }

  claim before messages.recap(recapped, side) { recapped == duel and side == player }

  // A mistyped line doesn't end the program.
  claim if fails { io.Reader.read_line failed _ }
  claim if succeeds and result is none {
    last io.Reader.read_line returned none or last command.parse<NextTry> returned some(:quit)
  }

  Console.print(looking_back)
  loop {
    Console.print(messages.what_next(player))
    match command.parse<NextTry>(try input.read_line(), player) {
      some(:move(next)) => return next
      some(:look) => Console.print(looking_back)
      some(:recap) => Console.print(messages.recap(duel, player))
      some(:help) => Console.print(messages.help)
      some(:quit) => return none
      none => Console.print(messages.not_understood_after_duel)
    }
  }
}

// Plays one try after another, until the player leaves.
fn play_tries(take duel: Game, take player: Terrain) {
  proved require duel.is_at_turn_start()

  // A later try gets nothing but the duel just finished, taken back to the turn that was asked for.
  claim before play(start, side, _) {
    if play called {
      last Game.back_at(_, turn) returned earlier
        and start == earlier
        and last next_try(_, _, previous, _) returned some(next)
        and match next {
          :retry(asked) => turn == asked and side == previous
          :swap => turn == 0 and side != previous
        }
    } else {
      start == old duel and side == old player
    }
  }

  // Each try after the first was asked for, and they end only if the player leaves or input fails.
  claim before play(_, _, _) { play.calls.size == next_try.calls.size }
  claim if succeeds { last play returned none or last next_try returned none }
  claim if fails { play failed _ or next_try failed _ }

  // What's told, looked back on, recapped and taken back is the duel that was just played, from the
  // side that played it.
  claim before messages.descent(told, _) { last play(played, _, _) returned _ and told == played }
  claim before next_try(finished, _, _, _) {
    last messages.descent(told, _) returned _ and told == finished
  }

  claim before Game.back_at(finished, _) {
    last messages.descent(told, _) returned _ and told == finished
  }

  claim before look_back.rows(_, side) {
    last play(_, played, _) returned some(_) and side == played
  }

  claim before next_try(_, _, side, _) {
    last play(_, played, _) returned some(_) and side == played
  }

  var input = io.stdin(), try_number = 1
  loop {
    winner = play(edit duel, player, edit input) else return Console.print(messages.unfinished)
    Console.print(messages.descent(duel, player))
    Console.print(messages.verdict(winner, player))

    looking_back = messages.looking_back(look_back.rows(duel, player), winner == player, try_number)
    match next_try(duel, looking_back, player, edit input) {
      some(:retry(turn)) => duel = duel.back_at(turn)
      some(:swap) => (duel, player) = (duel.back_at(0), player.other())
      none => return
    }

    try_number += 1
    Console.print(messages.new_try(try_number, duel.turns.size + 1, player))
  }
}

fn main() -> u8 {
  options = cli.read<Options>("land-or-sea") catch e { return cli.report(e) }
  seed = options.seed else Random.below(1_000_000)
  Console.print(messages.welcome(options.side, seed))
  play_tries(Game.new(seed), options.side) catch e { return io.report(1, "land-or-sea: {e}") }

  0
}
