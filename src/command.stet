// Reads what the player types.
import ./chart { Choice }
import ./sight { Action }

pub type Command = act(Action) | look | help | quit

pub fn parse(line: [u8]) -> Command? {
  text = (try line.utf8()).lower_ascii()
  match text.words().list() {
    ["look"] => :look
    ["help"] | ["?"] => :help
    ["quit"] | ["q"] => :quit
    [letter] | ["crop", letter] => :act(:crop(try Choice.from_name(letter)))
    ["probe", letter] | ["p", letter] => :act(:probe(try Choice.from_name(letter)))
    else => none
  }
}

test "commands ignore case and spacing" {
  expect parse(each("b", "B", " crop  B ")) == :act(:crop(:b))
  expect parse(each("probe c", "P\tC")) == :act(:probe(:c))
  expect parse(each("help", "?")) == :help
  expect parse(each("quit", "Q")) == :quit
  expect parse("look") == :look
}

test "anything else is refused" {
  expect parse(each("", "d", "a b", "probe", "probe d", "probe a b", "crop", "prob a")) is none
  expect parse([0xff]) is none
}
