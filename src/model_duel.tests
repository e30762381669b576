// A plain model of all that the game prints, for any lines that the player types. It keeps its own
// count of tries, turns and probes, and asks the real computer for its moves.
import ./chart { Chart, Choice }
import ./computer
import ./messages
import ./model { Square }
import ./plane { Terrain }
import ./sight { Probe, Sight }

pub type CropNumber = Int where 1 <= it <= 8

pub type Line =
  | crop(Choice)
  | probe(Choice)
  | retry(CropNumber)
  | swap
  | look
  | recap
  | help
  | typo
  | quit

pub fn Line.text(self) -> Text {
  match self {
    :crop(choice) => "{choice}"
    :probe(choice) => "probe {choice}"
    :retry(crop) => "retry {crop}"
    :swap => "swap"
    :look => "look"
    :recap => "recap"
    :help => "help"
    :typo => "probe d"
    :quit => "quit"
  }
}

fn read_line(typed: Str) -> Line {
  words = typed.lower_ascii().words().list().join(" ")
  for choice in Choice.all {
    if words == "{choice}" or words == "crop {choice}" { return :crop(choice) }
    if words == "p {choice}" or words == "probe {choice}" { return :probe(choice) }
  }

  for crop in 1..=8 {
    if words == "retry {crop}" { return :retry(crop) }
  }

  match words {
    "swap" => :swap
    "look" => :look
    "recap" => :recap
    "help" | "?" => :help
    "quit" | "q" => :quit
    else => :typo
  }
}

// Returns the seed, which has to be given, and the player's side.
fn read_options(arguments: Str) -> (Int, Terrain) {
  seed = arguments.replace("=", " ").words().filter_map(word => word.to_int()).first()
    else panic("the model needs a seed")
  (seed, if arguments.contains("--side sea") { :sea } else { :land })
}

type Duel {
  square: Square,
  turn: Int = 0,
  probes_left: [Int; 2] = [3, 3],  // Sea's, and then Land's
  probed: List<Choice> = [],       // on this turn
  printed: Text = "",
  descent: Text = "",
  recap_so_far: Text = "",  // without the computer's probes
  recap_at_finish: Text = "",
}

const zooms: List<Text> = ["x1", "x3", "x9", "x27", "x81", "x243", "x729", "x2,187"]
const counted_probes: List<Text> = ["0 probes", "1 probe", "2 probes", "3 probes"]

fn Duel.side(self) -> Terrain { [Terrain.sea, :land][@turn % 2] }
fn Duel.side_name(self) -> Str { ["Sea", "Land"][@turn % 2] }
fn Duel.own_probes(self) -> Int { @probes_left[@turn % 2] }
fn Duel.say(edit self, line: Str) { @printed.add("{line}\n") }
fn letter(choice: Choice) -> Text { choice.name.upper_ascii() }

fn Duel.show_picture(edit self) {
  @say("\nCrop {@turn + 1} of 8, at {zooms[@turn]}. {@side_name()} to choose.")
  @say(@square.lettered())
}

// Returns false if there's no probe left to pay with.
fn Duel.pay_for(edit self, choice: Choice) -> Bool {
  if @probed.has(choice) { return true }
  if @own_probes() == 0 { return false }
  @probes_left[@turn % 2] -= 1
  @probed.push(choice)
  true
}

fn Duel.show_probe(edit self, choice: Choice) {
  inside = @square.after(choice)
  @say("\nYour probe inside {letter(choice)}:")
  if @turn == 7 {
    @say(inside.pointed(33, 15))
    @say("If you crop here, the final point is {inside.center()}.")
  } else {
    under = Choice.all.map(next => "{letter(next)} {inside.after(next).center()}").join(", ")
    @say(inside.lettered())
    @say("Its center is {inside.center()}.")
    @say("Under the letters that would come next: {under}.")
  }
}

// Returns none if the player leaves.
fn Duel.player_choice(edit self, edit lines: List<Line>) -> Choice? {
  loop {
    @say(
      if @own_probes() == 0 {
        "Crop to a, b or c."
      } else {
        "Crop to a, b or c, or probe one first ({counted_probes[@own_probes()]} left)."
      }
    )

    if lines.is_empty() { return none }
    match lines.remove(0) {
      :crop(choice) => return choice
      :probe(choice) => {
        if @pay_for(choice) { @show_probe(choice) } else { @say("You have no probes left.") }
      }
      :look => @show_picture()
      :recap => @say(if @turn == 0 { "\nRECAP\nNo crops yet." } else { "\nRECAP{@recap_so_far}" })
      :help => @say(messages.help)
      :typo | :retry(_) | :swap => @say(messages.not_understood_on_turn)
      :quit => return none
    }
  }
}

fn findings(inside: Square) -> Probe {
  grid = inside.grid(33, 15)
  next = inside.crops(grid)
  Probe {
    survey: grid.join([]),
    chart: Chart.from_survey(grid.join([])),
    under_letters: [next[0].center(), next[1].center(), next[2].center()],
    center: inside.center(),
  }
}

// The computer is told the picture and its own probes, and nothing is printed.
fn Duel.computer_choice(edit self) -> Choice {
  grid = @square.grid(33, 15)
  var probes: [Probe?; 3] = [none, none, none]
  loop {
    sight = Sight {
      side: @side(),
      crops_left: 8 - @turn,
      probes_left: @own_probes(),
      chart: Chart.from_survey(grid.join([])),
      probes,
    }

    match computer.next_action(sight) {
      :probe(choice) => {
        expect @pay_for(choice)
        probes[Int(choice)] = findings(@square.crops(grid)[Int(choice)])
      }
      :crop(choice) => return choice
    }
  }
}

fn Duel.crop(edit self, choice: Choice, player: Terrain) {
  is_counted = @side() == player and not @probed.is_empty()
  spending = if is_counted { " uses {counted_probes[@probed.size]}, and" } else { "" }
  probing = match @probed.map(letter) {
    [] => ""
    [only] => " probed {only}, then"
    [first, second] => " probed {first} and {second}, then"
    [first, second, third] => " probed {first}, {second} and {third}, then"
    else => panic("there are three tiles")
  }

  @say("{@side_name()}{spending} crops to {letter(choice)}.")
  @descent.add("\n{zooms[@turn]}: {@side_name()}{probing} cropped to {letter(choice)}.\n")
  @descent.add("{@square.outlined(choice)}\n")

  (start, end) = ("\nCrop {@turn + 1}: {@side_name()}", " cropped to {letter(choice)}.")
  @recap_so_far.add(if @side() == player { "{start}{probing}{end}" } else { "{start}{end}" })
  @recap_at_finish.add("{start}{probing}{end}")
  @advance(choice)
}

fn Duel.advance(edit self, choice: Choice) {
  @square = @square.after(choice)
  @turn += 1
  @probed.clear()
}

// Returns who wins each of the ways that a duel could go on.
fn winners(take duel: Duel, player: Terrain) -> List<Terrain> {
  if duel.turn == 8 { return [duel.square.center()] }
  if duel.side() == player {
    return Choice.all.flat_map(next => winners_after(duel, next, player))
  }

  answer = duel.computer_choice()
  winners_after(duel, answer, player)
}

fn winners_after(take duel: Duel, choice: Choice, player: Terrain) -> List<Terrain> {
  duel.advance(choice)
  winners(duel, player)
}

// A turn that was played, and the duel as that turn found it.
data Played { start: Duel, choice: Choice }

fn look_back(history: [Played], player: Terrain, has_won: Bool, try_number: Int) -> Text {
  var text = "\nLOOKING BACK: the ways to beat the computer after each letter\n"
  var ending = "There was no way to win from this opening."
  for played in history.filter(each => each.start.side() == player) {
    crop = played.start.turn + 1
    ways = Choice.all.map(choice => winners_after(played.start, choice, player))
    [a, b, c] = ways.map(each => each.count(winner => winner == player)) else panic("three letters")
    text.add("Crop {crop}: A {a}, B {b}, C {c}, out of {ways[0].size} each. ")
    text.add("You chose {letter(played.choice)}.\n")
    if a + b + c > 0 { ending = "Your last chance was crop {crop}." }
  }

  text + if has_won { "You won on try {try_number}." } else { ending }
}

// Plays to the verdict, and returns the winner, or none if the player leaves.
fn Duel.play(
  edit self,
  player: Terrain,
  edit history: List<Played>,
  edit lines: List<Line>,
) -> Terrain? {
  while @turn < 8 {
    start = Duel { ..self, printed: "" }
    @show_picture()
    choice = if @side() == player { try @player_choice(edit lines) } else { @computer_choice() }
    history.push(Played { start, choice })
    @crop(choice, player)
  }

  @say("\nTHE DESCENT\n{@descent}\nx6,561: the arrows mark the final point.")
  @say(@square.pointed(75, 33))
  winner = @square.center()
  outcome = if winner == player { "You win!" } else { "The computer wins." }
  @say("The final point is {winner}. {outcome}")
  winner
}

// Returns the crop that the next try starts from and the player's side in it, or none if they
// leave.
fn Duel.next_try(
  edit self,
  player: Terrain,
  counts: Str,
  edit lines: List<Line>,
) -> (Int, Terrain)? {
  (own, other_side) = if player is :sea {
    ([1, 3, 5, 7], Terrain.land)
  } else {
    ([2, 4, 6, 8], Terrain.sea)
  }

  @say(counts)
  loop {
    @say("Type retry {own[0]}, {own[1]}, {own[2]} or {own[3]}, or swap, or quit.")
    if lines.is_empty() { return none }
    match lines.remove(0) {
      :retry(crop) if own.has(crop) => return (crop, player)
      :swap => return (1, other_side)
      :look => @say(counts)
      :recap => @say("\nRECAP{@recap_at_finish}")
      :help => @say(messages.help)
      :quit => return none
      :retry(_) | :crop(_) | :probe(_) | :typo => @say("That isn't a command now.")
    }
  }
}

fn name_of(side: Terrain) -> Str {
  if side is :land { "Land" } else { "Sea" }
}

pub fn expected_output(arguments: Str, typed: [Text]) -> Text {
  (seed, first_side) = read_options(arguments)
  var player = first_side, lines = typed.map(line => read_line(line))
  var duel = Duel { square: model.opening(seed) }, history = List<Played>(), try_number = 1
  duel.say("LAND OR SEA ZOOM (seed {seed})\n\n{messages.help}\n")
  duel.say("You are {name_of(player)}. There are 8 crops, and each side has 3 probes in all.")
  loop {
    winner = duel.play(player, edit history, edit lines)
      else return "{duel.printed}The duel is left unfinished.\n"
    counts = look_back(history, player, winner == player, try_number)
    (crop, side) = duel.next_try(player, counts, edit lines) else return duel.printed

    // The program works out what stands, where the model goes back to a copy that it kept.
    duel = Duel { ..history[crop - 1].start, printed: duel.printed }
    history.truncate(crop - 1)
    player = side
    try_number += 1
    duel.say("\nTry {try_number}, from crop {crop}. You are {name_of(player)}.")
  }
}
