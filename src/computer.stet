// The computer player. It's given only a Sight, which has no coordinates to test.
import ./chart { Choice }
import ./odds { Chance, certain }
import ./plane
import ./sight { Action, Sight }

// Two probes settle a choice among three on a side's last turn, so that many are kept for it.
const reserve = 2

// Gains are in millionths of a win. A spare probe has to gain this much for each turn that it could
// still be saved for.
const price_per_later_turn = 20_000

// Probes the tile whose uncertainty matters most, if that's worth a probe, and otherwise crops to
// the likeliest winner.
pub fn next_action(sight: Sight) -> Action uses nothing {
  claim never uses plane.sound
  claim if result is :probe(choice) { sight.probes_left > 0 and sight.probe(choice) is none }

  chances = Choice.all.map(choice => odds.winning_chance(sight, choice))
  if probe_price(sight) is some(price) {
    var target: Choice? = none, best_gain = price
    for choice in Choice.all {
      if sight.probe(choice) is not none { continue }
      gain = probe_gain(chances[Int(choice)], best_other(chances, choice), sight.crops_left)
      if gain > best_gain { (target, best_gain) = (choice, gain) }
    }

    if target is some(choice) { return :probe(choice) }
  }

  :crop(Choice.all.max_by(choice => chances[Int(choice)]) else panic("there are three choices"))
}

// Returns the gain that a probe has to beat, or none if there's no probe to spend on this turn.
fn probe_price(sight: Sight) -> Int? {
  later_turns = (sight.crops_left - 1) / 2
  kept = if later_turns > 0 { reserve } else { 0 }
  if sight.probes_left > kept { later_turns * price_per_later_turn } else { none }
}

fn best_other(chances: [Chance], choice: Choice) -> Chance {
  max(chances[(Int(choice) + 1) % 3], chances[(Int(choice) + 2) % 3])
}

// Returns how much likelier a win should be after probing a tile, given the best of the others.
// That's zero if neither good news nor bad could change the choice. A probe brings certainty on the
// last two crops, and the earlier it comes, the less of the way it goes.
fn probe_gain(chance: Chance, rival: Chance, crops_left: Int) -> Int {
  distance = max(crops_left - 1, 1)
  after_good_news = max(chance + (certain - chance) / distance, rival)
  after_bad_news = max(chance - chance / distance, rival)
  chance * after_good_news + (certain - chance) * after_bad_news - certain * max(chance, rival)
}
