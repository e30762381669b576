import ./model { Square }

// Returns a duel after these crops, and the square that the plain model has come to, so that a test
// can compare their pictures cell for cell.
fn after_crops(seed: Int, choices: [Choice]) -> (Game, Square) {
  var duel = Game.new(seed), square = model.opening(seed)
  for choice in choices {
    duel.crop(choice)
    square = square.after(choice)
  }

  (duel, square)
}

type TurnIndex = Int where 0 <= it < 8

test "the public picture is the coast of the current crop" (
  seed: Int,
  choices: [Choice; 8],
  turn: TurnIndex,
) {
  (duel, square) = after_crops(seed, choices[..turn])
  expect public_picture(duel).ends_with(".\n{square.lettered()}")
}

fn shown_by_probe(take duel: Game, choice: Choice) -> Text {
  duel.buy_probe(choice)
  sight = duel.sight()
  findings(choice, sight.probe(choice) else panic("it was just paid for"), sight.crops_left)
}

test "a probe before the last turn draws the next picture, letters and all" {
  (duel, square) = after_crops(5, [Choice.c, :a, :a, :b, :b, :c][..each(0..=6)])
  choice = each(Choice.all)
  expect shown_by_probe(duel, choice).contains(":\n{square.after(choice).lettered()}\nIts center")
}

test "a probe on the last turn draws the tile around the final point" {
  (duel, square) = after_crops(5, [:c, :a, :a, :b, :b, :c, :c])
  choice = each(Choice.all)
  expect shown_by_probe(duel, choice).contains(":\n{square.after(choice).pointed(33, 15)}\nIf you")
}

test "the descent draws each turn's own view, and outlines the tile that was chosen" {
  choices = [Choice.c, :a, :a, :b, :b, :c, :c, :b]
  (duel, final_square) = after_crops(5, choices)
  pictures =
    descent(duel, :land).split_text(".\n+").list()[1..].map(rest => "+{rest.cut_text("\n\n").0}")
  expect pictures.size == 9
  for turn, choice in choices {
    expect pictures[turn] == after_crops(5, choices[..turn]).1.outlined(choice)
  }

  expect pictures[8] == final_square.pointed(75, 33)
}

test "the heading gives neither side's count of probes" {
  var duel = Game.new(1)
  duel.buy_probe(:a)
  duel.buy_probe(:b)
  duel.crop(:a)
  expect public_picture(duel).lines()[1] == "Crop 2 of 8, at x3. Land to choose."

  duel.buy_probe(:c)
  duel.crop(:a)
  expect public_picture(duel).lines()[1] == "Crop 3 of 8, at x9. Sea to choose."
}

test "a recap has no line for the turn in progress, even if it has probes" {
  var duel = Game.new(1)
  duel.buy_probe(:a)
  expect recap(duel, :sea) == "\nRECAP\nNo crops yet."

  duel.crop(:c)
  duel.buy_probe(:b)
  expect recap(duel, :land) == "\nRECAP\nCrop 1: Sea cropped to C."
}

test "a recap names only the player's own probes, until the duel is over" {
  var duel = Game.new(1)
  duel.buy_probe(:c)
  duel.buy_probe(:a)
  duel.crop(:b)
  duel.buy_probe(:b)
  duel.crop(:a)
  seas = "Crop 1: Sea probed C and A, then cropped to B."
  lands = "Crop 2: Land probed B, then cropped to A."
  while not duel.is_over() {
    expect recap(duel, :sea).lines()[2..4] == [seas, "Crop 2: Land cropped to A."]
    expect recap(duel, :land).lines()[2..4] == ["Crop 1: Sea cropped to B.", lands]
    duel.crop(:c)
  }

  expect recap(duel, each(Terrain.all)).lines()[2..4] == [seas, lands]
}
