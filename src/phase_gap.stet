// Measures how far apart a transformer's phases are, from the homes that crews have verified.
import ./clusters { max_reach, PhaseGap }
import ./distances { Distances }
import ./names { Wire }
import ./traces { Distance }

// With fewer than three pairs, one crew's mistake could set the scale for the whole hillside.
const min_pairs = 3

// Pairs the wires that share a transformer.
pub fn measure(verified: [Wire?], distances: Distances) -> PhaseGap? {
  chosen = one_for_each_wire(verified, distances)
  var apart = List<Distance>()
  for wire, home in chosen {
    for other_wire, other in chosen {
      if other >= home or other_wire.transformer != wire.transformer { continue }
      if distances.between(home, other) is some(distance) { apart.push(distance) }
    }
  }

  if apart.size < min_pairs { return none }
  apart.sort()
  usual = apart[apart.size / 2]

  // One home is in two pairs at most, so the third widest can't be wide on its account.
  PhaseGap { usual, at_least: min(usual, apart[apart.size - 3]) }
}

// Takes each wire's first verified home that's like some other home, since a faulty meter is like
// none. Failing that, it takes the first that can be compared with one.
fn one_for_each_wire(verified: [Wire?], distances: Distances) -> Map<Wire, Size> {
  nearest = distances.to_nearest()
  var chosen = Map<Wire, Size>()
  for limit in [max_reach, traces.max_distance] {
    for home, finding in verified {
      wire = finding else continue
      near = nearest[home] else continue
      if near <= limit and not chosen.has(wire) { chosen[wire] = home }
    }
  }

  chosen
}
