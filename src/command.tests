test "commands ignore case and spacing" {
  expect parse(each("b", "B", " crop  B ")) == :act(:crop(:b))
  expect parse(each("probe c", "P\tC")) == :act(:probe(:c))
  expect parse(each("help", "?")) == :help
  expect parse(each("quit", "Q")) == :quit
  expect parse("look") == :look
}

test "anything else is refused" {
  expect parse(each("", "d", "a b", "probe", "probe d", "probe a b", "crop", "prob a")) is none
  expect parse([0xff]) is none
}

test "of all the lines of up to three words, only twelve are moves" {
  words = ["", "a", "b", "c", "d", "ab", "crop", "probe", "p", "pa", "look", "help", "quit"]
  var moves = Map<Text, Action>()
  for first in words {
    for second in words {
      for third in words {
        line = "{first} {second} {third}"
        if parse(line) is some(:act(action)) { moves[line.words().list().join(" ")] = action }
      }
    }
  }

  expect moves.size == 12
  for choice in Choice.all {
    for start in ["", "crop "] { expect moves.get("{start}{choice}") == :crop(choice) }
    for start in ["p ", "probe "] { expect moves.get("{start}{choice}") == :probe(choice) }
  }
}

test "during a duel, retry and swap are mistyped lines" {
  expect parse(each("retry 1", "retry 2", "swap")) is none
}

test "after a duel, commands ignore case and spacing too" {
  expect parse_after_duel(each("retry 4", " RETRY  4 ", "Retry\t4"), :land) == :again(:retry(3))
  expect parse_after_duel(each("swap", " Swap "), :land) == :again(:swap)
  expect parse_after_duel(each("help", "?"), :land) == :help
  expect parse_after_duel(each("quit", "Q"), :land) == :quit
  expect parse_after_duel("LOOK", :land) == :look
}

test "only the player's own four crops can be retried" {
  (player, own) = each((Terrain.sea, [1, 3, 5, 7]), (Terrain.land, [2, 4, 6, 8]))
  for crop in -2..=12 {
    typed = parse_after_duel("retry {crop}", player)
    if own.has(crop) { expect typed == :again(:retry(crop - 1)) } else { expect typed is none }
  }
}

test "after a duel, anything else is refused" {
  line = each("", "a", "p a", "retry", "retry4", "retry 04", "retry +4", "retry 4 6", "swap 4")
  expect parse_after_duel(line, :land) is none
  expect parse_after_duel([0xff], :land) is none
}

test "recap is a command at both prompts, but only by itself" {
  line = each("recap", " RECAP ", "Recap\t")
  expect parse(line) == :recap
  expect parse_after_duel(line, :land) == :recap
  for mistyped in ["recap 2", "recap a", "recap recap", "recap2", "re cap"] {
    expect parse(mistyped) is none
    expect parse_after_duel(mistyped, :land) is none
  }
}
