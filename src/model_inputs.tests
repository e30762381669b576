// The plain model takes three things from the program: the opening, the fixed texts and the
// computer's judgment. These tests pin them, for every duel in a session that the owner gave in
// full. So a test that holds such a session to the model fixes each byte of its output.
import ./chart { Choice }
import ./computer_turn { computer_choice }
import ./game { Game }
import ./look_back
import ./messages
import ./plane { Terrain }

// Returns the opening's center, and then its radius.
fn opening(seed: Int) -> (Int, Int, Int) {
  view = Game.new(seed).view
  (view.center.x, view.center.y, view.radius)
}

test opening {
  -5   => (-191_046_774, -28_322_920, 373_977_000)
  1    => (-160_669_111, 2_742_957, 373_977_000)
  5    => (-216_303_783, 13_701_259, 373_977_000)
  10   => (-126_862_417, -11_768_075, 373_977_000)
  23   => (-197_612_757, -13_534_772, 373_977_000)
  29   => (-159_771_891, -50_573_123, 373_977_000)
  5824 => (-196_508_871, 5_710_013, 373_977_000)
}

test "the help and the answer to a mistyped line are word for word" {
  expect messages.not_understood_on_turn
    == "That isn't a command. Try: a, b, c, probe a, look, help or quit."
  expect messages.help == """
    # is land. All else is sea, dotted where it's shallow.
    Sea and Land take turns to crop the picture to one of its lettered tiles,
    which are the three with the most even mix of land and sea. Land crops last.
    The point under the last letter chosen decides the duel, by where it lies.
    A probe shows a tile in finer detail, and what's under its letter, to you alone.

      a, b or c    crop to that tile
      probe a      probe that tile (or just: p a)
      look         show the picture again
      recap        list this duel's crops
      help         show these rules again
      quit         leave the duel
      retry N      once the duel is over, play on again from your crop N
      swap         once the duel is over, play its opening as the other side
    """
}

// Plays a duel in which the player crops to these letters. Returns the computer's moves as a person
// would type them, and the look-back's counts for A, B and C on each of the player's crops.
fn computer_play(seed: Int, player: Terrain, letters: Str) -> (Text, Text) {
  var duel = Game.new(seed)
  while not duel.is_over() {
    choice = if duel.mover() == player {
      Choice.all[letters[duel.turns.size / 2] - 'a']
    } else {
      computer_choice(edit duel)
    }

    duel.crop(choice)
  }

  moves = game.turns_of(player.other()).flat_map(turn => {
    duel.probes_known_to(player, turn).map(choice => "p {choice}") + ["{duel.turns[turn].choice}"]
  })

  counts = look_back.rows(duel, player).map(row => "{row.wins[0]} {row.wins[1]} {row.wins[2]}")
  (moves.join(", "), counts.join(", "))
}

test computer_play {
  -5, :land, "bcaa"  => ("a, c, p c, c, p b, p a, c", "3 5 6, 2 1 2, 2 0 0, 0 1 1")
  1, :land, "abca"   => ("a, a, a, p a, a", "0 6 0, 0 0 0, 0 0 0, 0 0 0")
  1, :land, "acaa"   => ("a, a, a, p a, a", "0 6 0, 0 0 0, 0 0 0, 0 0 0")
  1, :sea, "acab"    => ("b, b, a, p a, a", "7 0 4, 2 4 1, 0 0 1, 0 0 0")
  1, :sea, "baaa"    => ("c, c, p c, c, p a, a", "7 0 4, 0 0 0, 0 0 0, 0 0 0")
  1, :sea, "caaa"    => ("a, p a, c, a, p a, p b, b", "7 0 4, 4 0 0, 0 2 2, 0 0 0")
  5, :land, "abca"   => ("c, a, p a, b, p a, p b, c", "6 9 2, 0 2 4, 0 1 1, 0 1 0")
  5, :land, "baaa"   => ("c, c, p b, b, p b, p a, c", "6 9 2, 1 5 3, 0 1 0, 0 0 0")
  5, :sea, "abaa"    => ("a, p b, c, b, p a, p b, c", "3 2 3, 2 1 0, 0 1 0, 0 0 0")
  5, :sea, "abca"    => ("a, p b, c, b, p a, a", "3 2 3, 2 1 0, 0 1 0, 0 0 0")
  5, :sea, "baaa"    => ("c, c, p a, a, p b, b", "3 2 3, 1 0 1, 0 1 0, 0 0 0")
  10, :land, "abca"  => ("a, a, a, p a, a", "6 8 3, 1 0 5, 0 0 0, 0 0 0")
  10, :land, "acaa"  => ("a, a, p a, b, p b, p a, c", "6 8 3, 1 0 5, 2 2 1, 1 1 0")
  10, :sea, "baac"   => ("a, c, p c, c, p a, a", "3 1 3, 0 0 1, 0 0 0, 0 0 0")
  10, :sea, "babb"   => ("a, c, p b, b, p b, b", "3 1 3, 0 0 1, 0 0 0, 0 0 0")
  23, :land, "abca"  => ("a, a, p a, a, p b, b", "3 6 11, 1 0 2, 0 0 0, 0 0 0")
  29, :land, "aaaa"  => ("a, a, a, p a, a", "0 8 5, 0 0 0, 0 0 0, 0 0 0")
  29, :sea, "baaa"   => ("a, b, p b, c, p a, p b, c", "2 2 4, 1 1 0, 1 0 0, 1 0 0")
  29, :sea, "baab"   => ("a, b, p b, c, p a, a", "2 2 4, 1 1 0, 1 0 0, 1 0 0")
  5824, :sea, "abca" => ("c, p b, a, a, p a, a", "0 0 0, 0 0 0, 0 0 0, 0 0 0")
}
