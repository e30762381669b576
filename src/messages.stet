// What the program says to the player.
import ./chart { Choice }
import ./draw
import ./game { Game, Turn, crops, probes_each }
import ./look_back { Row }
import ./plane { Terrain }
import ./sight { Probe }
import ./view { View }

pub const help = """
  # is land. All else is sea, dotted where it's shallow.
  Sea and Land take turns to crop the picture to one of its lettered tiles,
  which are the three with the most even mix of land and sea. Land crops last.
  The point under the last letter chosen decides the duel, by where it lies.
  A probe shows a tile in finer detail, and what's under its letter, to you alone.

    a, b or c    crop to that tile
    probe a      probe that tile (or just: p a)
    look         show the picture again
    recap        list this duel's crops
    help         show these rules again
    quit         leave the duel
    retry N      once the duel is over, play on again from your crop N
    swap         once the duel is over, play its opening as the other side
  """

pub const not_understood_on_turn =
  "That isn't a command. Try: a, b, c, probe a, look, help or quit."

pub const not_understood_after_duel = "That isn't a command now."
pub const no_probes_left = "You have no probes left."
pub const unfinished = "The duel is left unfinished."

pub fn welcome(player: Terrain, seed: Int) -> Text {
  """
    LAND OR SEA ZOOM (seed {seed})

    {help}

    You are {player.title}. There are {crops} crops, and each side has {probes_each} probes in all.
    """
}

fn magnification(crops_made: Int) -> Text { "x{3.pow(crops_made).with_commas()}" }

pub fn public_picture(duel: Game) -> Text {
  made = duel.turns.size
  """

    Crop {made + 1} of {crops}, at {magnification(made)}. {duel.mover().title} to choose.
    {draw.coarse(duel.chart)}
    """
}

// What either side has probed makes no difference to the public picture or its heading.
pub proof fn public_picture_hides_probes(one_duel: Game, other_duel: Game) {
  require one_duel.view == other_duel.view and one_duel.turns == other_duel.turns

  claim public_picture(one_duel) == public_picture(other_duel)
}

pub fn prompt(probes_left: Int) -> Text {
  if probes_left == 0 { return "Crop to a, b or c." }
  "Crop to a, b or c, or probe one first ({probes_left.with_noun("probe", "probes")} left)."
}

pub fn findings(choice: Choice, found: Probe, crops_left: Int) -> Text {
  heading = "\nYour probe inside {choice.letter}:"
  if crops_left == 1 {
    picture = draw.whole(found.survey, chart.columns, :center)
    return "{heading}\n{picture}\nIf you crop here, the final point is {found.center}."
  }

  under = Choice.all.map(next => "{next.letter} {found.under(next)}").join(", ")
  summary = "Its center is {found.center}.\nUnder the letters that would come next: {under}."
  "{heading}\n{draw.coarse(found.chart)}\n{summary}"
}

pub fn crop_made(side: Terrain, choice: Choice) -> Text { "{side.title} crops to {choice.letter}." }

// Only the player's crop has a count of probes. The computer's could give away what it found.
pub fn player_crop_made(side: Terrain, probes_used: Int, choice: Choice) -> Text {
  if probes_used == 0 { return crop_made(side, choice) }
  "{side.title} uses {probes_used.with_noun("probe", "probes")}, and crops to {choice.letter}."
}

// Returns "A", "C and A" or "C, A and B", in the order given, if the conjunction is "and".
fn listed(items: [Str], conjunction: Str) -> Text {
  if items.size <= 1 { return items.join("") }
  "{items[..items.size - 1].join(", ")} {conjunction} {items[items.size - 1]}"
}

fn turn_played(turn: Turn, probed: [Choice]) -> Text {
  if probed.is_empty() { return "{turn.side.title} cropped to {turn.choice.letter}." }
  letters = listed(probed.map(choice => choice.letter), "and")
  "{turn.side.title} probed {letters}, then cropped to {turn.choice.letter}."
}

// Lists the crops so far, with just the probes that the player may know of.
pub fn recap(duel: Game, player: Terrain) -> Text {
  if duel.turns.is_empty() { return "\nRECAP\nNo crops yet." }
  "\nRECAP\n{recap_lines(duel, player).join("\n")}"
}

fn recap_lines(duel: Game, player: Terrain) -> List<Text> {
  // There's a line for each crop, in order, with the side and letter that were played.
  claim result.size == duel.turns.size
  claim every index, turn in duel.turns {
    result[index].starts_with("Crop {index + 1}: {turn.side.title}")
      and result[index].ends_with(" cropped to {turn.choice.letter}.")
  }

  List.filled_by(duel.turns.size, index => recap_line(duel, player, index))
}

fn recap_line(duel: Game, player: Terrain, index: Int) -> Text {
  "Crop {index + 1}: {turn_played(duel.turns[index], duel.probes_known_to(player, index))}"
}

// Until the duel is over, what the other side has probed makes no difference to a recap.
pub proof fn recap_hides_probes(one_duel: Game, other_duel: Game, player: Terrain) {
  require not one_duel.is_over() and one_duel.is_same_for(player, other_duel)

  claim recap(one_duel, player) == recap(other_duel, player)
}

// The descent's pictures have five times the coarse picture's cells, and fit in 80 columns.
const sharp_columns = 75
const sharp_rows = 33

fn sharp_picture(view: View, highlight: draw.Highlight) -> Text {
  draw.whole(view.survey(sharp_columns, sharp_rows), sharp_columns, highlight)
}

// Tells the story of a finished duel, with each picture drawn sharper and the probes made known.
pub fn descent(duel: Game, player: Terrain) -> Text {
  proved require duel.is_over()

  var text = "\nTHE DESCENT\n"
  for index, turn in duel.turns {
    probed = duel.probes_known_to(player, index)
    text.add("\n{magnification(index)}: {turn_played(turn, probed)}\n")
    text.add("{sharp_picture(turn.view, :outline(turn.tile))}\n")
  }

  text.add("\n{magnification(crops)}: the arrows mark the final point.\n")
  text + sharp_picture(duel.view, :center)
}

pub fn verdict(winner: Terrain, player: Terrain) -> Text {
  outcome = if winner == player { "You win!" } else { "The computer wins." }
  "The final point is {winner}. {outcome}"
}

pub fn looking_back(rows: [Row], has_won: Bool, try_number: Int) -> Text {
  var text = "\nLOOKING BACK: the ways to beat the computer after each letter\n"
  for row in rows {
    wins = Choice.all.map(choice => "{choice.letter} {row.wins[Int(choice)]}").join(", ")
    text.add("Crop {row.crop}: {wins}, out of {row.ways} each. You chose {row.chosen.letter}.\n")
  }

  text
    + if has_won {
      "You won on try {try_number}."
    } else if rows.last_where(row => row.wins.any(count => count > 0)) is some(row) {
      "Your last chance was crop {row.crop}."
    } else {
      "There was no way to win from this opening."
    }
}

pub fn what_next(player: Terrain) -> Text {
  own_crops = game.turns_of(player).map(turn => "{turn + 1}")
  "Type retry {listed(own_crops, "or")}, or swap, or quit."
}

pub fn new_try(try_number: Int, crop: Int, player: Terrain) -> Text {
  "\nTry {try_number}, from crop {crop}. You are {player.title}."
}
