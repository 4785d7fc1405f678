// Measures how far apart a transformer's phases are, from the homes that crews have verified.
import ./distances { Distances }
import ./names { Wire }
import ./traces { Distance, max_reach }

// One home is in two pairs at most, so this many can't all be wide on its account. With fewer, one
// crew's mistake could set the scale for the whole hillside.
const min_pairs = 3

// How far apart two phases of a transformer are.
pub data PhaseGap {
  usual: Distance,     // One bad verified home can make this far too wide, but not too narrow.
  at_least: Distance,  // It can make this too narrow, but not too wide.
}

// Pairs the wires that share a transformer.
pub fn measure(verified: [Wire?], distances: Distances) -> PhaseGap? {
  chosen = one_for_each_wire(verified, distances)
  var apart = List<Distance>()
  for wire, home in chosen {
    for other_wire, other in chosen {
      if other >= home or other_wire.transformer != wire.transformer { continue }
      if distances.between(home, other) is some(distance) { apart.push(distance) }
    }
  }

  if apart.size < min_pairs { return none }
  apart.sort()
  usual = apart[apart.size / 2]
  PhaseGap { usual, at_least: min(usual, apart[apart.size - min_pairs]) }
}

// Takes each wire's first verified home that's like some other home, since a faulty meter is like
// none. Failing that, it takes the first that can be compared with one.
fn one_for_each_wire(verified: [Wire?], distances: Distances) -> Map<Wire, Size> {
  nearest = distances.to_nearest()
  var chosen = Map<Wire, Size>()
  for limit in [max_reach, traces.max_distance] {
    for home, finding in verified {
      wire = finding else continue
      near = nearest[home] else continue
      if near <= limit and not chosen.has(wire) { chosen[wire] = home }
    }
  }

  chosen
}
