// Reads what the player types.
import ./chart { Choice }
import ./game
import ./plane { Terrain }
import ./sight { Action }

pub type Command = act(Action) | look | recap | help | quit

pub fn parse(line: [u8]) -> Command? {
  text = (try line.utf8()).lower_ascii()
  match text.words().list() {
    ["look"] => :look
    ["recap"] => :recap
    ["help"] | ["?"] => :help
    ["quit"] | ["q"] => :quit
    [letter] | ["crop", letter] => :act(:crop(try Choice.from_name(letter)))
    ["probe", letter] | ["p", letter] => :act(:probe(try Choice.from_name(letter)))
    else => none
  }
}

// A retry holds its turn, which counts from 0.
pub type NextTry = retry(turn: Int) | swap
pub type AfterDuel = again(NextTry) | look | recap | help | quit

pub fn parse_after_duel(line: [u8], player: Terrain) -> AfterDuel? {
  text = (try line.utf8()).lower_ascii()
  match text.words().list() {
    ["look"] => :look
    ["recap"] => :recap
    ["help"] | ["?"] => :help
    ["quit"] | ["q"] => :quit
    ["swap"] => :again(:swap)
    ["retry", crop] =>
      :again(:retry(try game.turns_of(player).first_where(turn => crop == "{turn + 1}")))
    else => none
  }
}
