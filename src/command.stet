// Reads what the player types.
import ./chart { Choice }
import ./sight { Action }

pub type Command = act(Action) | look | help | quit

pub fn parse(line: [u8]) -> Command? {
  text = (try line.utf8()).lower_ascii()
  match text.words().list() {
    ["look"] => :look
    ["help"] | ["?"] => :help
    ["quit"] | ["q"] => :quit
    [letter] | ["crop", letter] => :act(:crop(try Choice.from_name(letter)))
    ["probe", letter] | ["p", letter] => :act(:probe(try Choice.from_name(letter)))
    else => none
  }
}

test "commands ignore case and spacing" {
  expect parse(each("b", "B", " crop  B ")) == :act(:crop(:b))
  expect parse(each("probe c", "P\tC")) == :act(:probe(:c))
  expect parse(each("help", "?")) == :help
  expect parse(each("quit", "Q")) == :quit
  expect parse("look") == :look
}

test "anything else is refused" {
  expect parse(each("", "d", "a b", "probe", "probe d", "probe a b", "crop", "prob a")) is none
  expect parse([0xff]) is none
}

test "of all the lines of up to three words, only twelve are moves" {
  words = ["", "a", "b", "c", "d", "ab", "crop", "probe", "p", "pa", "look", "help", "quit"]
  var moves = Map<Text, Action>()
  for first in words {
    for second in words {
      for third in words {
        line = "{first} {second} {third}"
        if parse(line) is some(:act(action)) { moves[line.words().list().join(" ")] = action }
      }
    }
  }

  expect moves.size == 12
  for choice in Choice.all {
    for start in ["", "crop "] { expect moves.get("{start}{choice}") == :crop(choice) }
    for start in ["p ", "probe "] { expect moves.get("{start}{choice}") == :probe(choice) }
  }
}
