// Reads what the player types.
import ./chart { Choice }
import ./game
import ./plane { Terrain }
import ./sight { Action }

// Each prompt asks for its own kind of move, and the other words work at both.
pub type Command<M> = move(M) | look | recap | help | quit

pub trait Move { from_words(words: [Str], player: Terrain) -> Self? }

pub fn parse<M: Move + Plain>(line: [u8], player: Terrain) -> Command<M>? {
  text = (try line.utf8()).lower_ascii()
  words = text.words().list()
  match words {
    ["look"] => :look
    ["recap"] => :recap
    ["help"] | ["?"] => :help
    ["quit"] | ["q"] => :quit
    else => :move(try M.from_words(words, player))
  }
}

// The move on the player's turn.
pub Action is Move {
  fn from_words(words: [Str], _player: Terrain) -> Action? {
    match words {
      [letter] | ["crop", letter] => :crop(try Choice.from_name(letter))
      ["probe", letter] | ["p", letter] => :probe(try Choice.from_name(letter))
      else => none
    }
  }
}

// The move after a duel. A retry holds its turn, which counts from 0.
pub type NextTry = retry(turn: Int) | swap

pub NextTry is Move {
  fn from_words(words: [Str], player: Terrain) -> NextTry? {
    match words {
      ["swap"] => :swap
      ["retry", crop] => :retry(try game.turns_of(player).first_where(turn => crop == "{turn + 1}"))
      else => none
    }
  }
}
