// Measures how far apart a transformer's phases are, from the homes that crews have verified.
import ./distances { Distances }
import ./names { Wire }
import ./traces { Distance }

// With fewer than three pairs, one crew's mistake could set the scale for the whole hillside.
const min_pairs = 3

// Pairs the wires that share a transformer, and returns the middle distance.
pub fn measure(verified: [Wire?], distances: Distances) -> Distance? {
  chosen = one_for_each_wire(verified, distances)
  var apart = List<Distance>()
  for wire, home in chosen {
    for other_wire, other in chosen {
      if other >= home or other_wire.transformer != wire.transformer { continue }
      if distances.between(home, other) is some(distance) { apart.push(distance) }
    }
  }

  if apart.size < min_pairs { return none }
  apart.sorted()[apart.size / 2]
}

// Takes each wire's first verified home that can be compared with some other home.
fn one_for_each_wire(verified: [Wire?], distances: Distances) -> Map<Wire, Size> {
  nearest = distances.to_nearest()
  var chosen = Map<Wire, Size>()
  for home, finding in verified {
    wire = finding else continue
    if nearest[home] is not none and not chosen.has(wire) { chosen[wire] = home }
  }

  chosen
}
