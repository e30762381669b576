fn on_turn(line: [u8]) -> Command<Action>? { parse<Action>(line, :land) }
fn after_duel(line: [u8], player: Terrain) -> Command<NextTry>? { parse<NextTry>(line, player) }

test "commands ignore case and spacing" {
  expect on_turn(each("b", "B", " crop  B ")) == :move(:crop(:b))
  expect on_turn(each("probe c", "P\tC")) == :move(:probe(:c))
  expect on_turn(each("help", "?")) == :help
  expect on_turn(each("quit", "Q")) == :quit
  expect on_turn("look") == :look
}

test "anything else is refused" {
  expect on_turn(each("", "d", "a b", "probe", "probe d", "probe a b", "crop", "prob a")) is none
  expect on_turn([0xff]) is none
}

test "of all the lines of up to three words, only twelve are moves" {
  words = ["", "a", "b", "c", "d", "ab", "crop", "probe", "p", "pa", "look", "help", "quit"]
  var moves = Map<Text, Action>()
  for first in words {
    for second in words {
      for third in words {
        line = "{first} {second} {third}"
        if on_turn(line) is some(:move(action)) { moves[line.words().list().join(" ")] = action }
      }
    }
  }

  expect moves.size == 12
  for choice in Choice.all {
    for start in ["", "crop "] { expect moves.get("{start}{choice}") == :crop(choice) }
    for start in ["p ", "probe "] { expect moves.get("{start}{choice}") == :probe(choice) }
  }
}

test "during a duel, retry and swap are mistyped lines" {
  expect on_turn(each("retry 1", "retry 2", "swap")) is none
}

test "after a duel, commands ignore case and spacing too" {
  expect after_duel(each("retry 4", " RETRY  4 ", "Retry\t4"), :land) == :move(:retry(3))
  expect after_duel(each("swap", " Swap "), :land) == :move(:swap)
  expect after_duel(each("help", "?"), :land) == :help
  expect after_duel(each("quit", "Q"), :land) == :quit
  expect after_duel("LOOK", :land) == :look
}

test "only the player's own four crops can be retried" {
  (player, own) = each((Terrain.sea, [1, 3, 5, 7]), (Terrain.land, [2, 4, 6, 8]))
  for crop in -2..=12 {
    typed = after_duel("retry {crop}", player)
    if own.has(crop) { expect typed == :move(:retry(crop - 1)) } else { expect typed is none }
  }
}

test "after a duel, anything else is refused" {
  line = each("", "a", "p a", "retry", "retry4", "retry 04", "retry +4", "retry 4 6", "swap 4")
  expect after_duel(line, :land) is none
  expect after_duel([0xff], :land) is none
}

test "recap is a command at both prompts, but only by itself" {
  line = each("recap", " RECAP ", "Recap\t")
  expect on_turn(line) == :recap
  expect after_duel(line, :land) == :recap
  for mistyped in ["recap 2", "recap a", "recap recap", "recap2", "re cap"] {
    expect on_turn(mistyped) is none
    expect after_duel(mistyped, :land) is none
  }
}
