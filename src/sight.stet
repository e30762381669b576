// What a player knows and can do when it's their turn. None of it holds coordinates.
import ./chart { Chart, Choice }
import ./plane { Sounding, Terrain }

pub type Action = probe(Choice) | crop(Choice)

// A private look at one tile, three times as fine as the public picture.
pub data Probe {
  survey: List<Sounding>,       // the tile's own picture, with nothing covered
  chart: Chart,                 // that picture as it would be shown after a crop to this tile
  under_letters: [Terrain; 3],  // the center of each open tile in it
  center: Terrain,              // the center of this tile itself
}

pub data Sight {
  side: Terrain,
  crops_left: Int,  // This counts both sides' crops, including the one that's being chosen.
  probes_left: Int,
  chart: Chart,
  probes: [Probe?; 3],
}

pub fn Probe.under(self, choice: Choice) -> Terrain { @under_letters[Int(choice)] }

// Returns what the player's probe of this tile found, or none if they haven't paid for one.
pub fn Sight.probe(self, choice: Choice) -> Probe? { @probes[Int(choice)] }
