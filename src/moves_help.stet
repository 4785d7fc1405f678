// Proves that the suggested moves help, by the real loads and not just those that the server knows.
part of moves

// What's really so of a home, which the server may not know.
pub spec data Truth { wire: Wire, watts: Int }

// Wherever the unassigned homes are, and whatever the silent ones draw or export, each move brings
// its two phases closer.
pub proof fn moves_help(
  transformer: Transformer,
  homes: [Entry],
  unassigned: [Entry],
  truth: fn(Entry) -> Truth,
) {
  require every home in homes + unassigned {
    is_within_limits(home, truth(home), transformer, homes)
  }

  require every home in homes { home.placement.wire() is not none }
  require every home in unassigned { home.placement.wire() is none }

  spec moves = suggest(transformer, homes, unassigned)
  spec all = homes + unassigned
  claim every i in 0..moves.size {
    real_gap(moves[i], moves[..i + 1], transformer, all, truth).abs()
      < real_gap(moves[i], moves[..i], transformer, all, truth)
  } by {
    doubt_covers(moves[i], moves[..i], transformer, homes, unassigned, truth)
  }
}

// The limits that README.md gives. `homes` are those that are placed on the transformer.
spec fn is_within_limits(
  home: Entry,
  truth: Truth,
  transformer: Transformer,
  homes: [Entry],
) -> Bool {
  is_wire_right = match home.placement.wire() {
    some(wire) => truth.wire == wire
    none => if home.recorded is some(wire) {
      truth.wire.transformer == wire.transformer
    } else {
      true
    }
  }

  is_wire_right and match home.watts {
    some(watts) => truth.watts == watts
    none => truth.wire.transformer != transformer or any other in homes {
      other.watts is some(watts) and truth.watts.abs() <= watts.abs()
    }
  }
}

// How much more the move's source really carries than its destination, once `made` have been made.
spec fn real_gap(
  move: Move,
  made: [Move],
  transformer: Transformer,
  homes: [Entry],
  truth: fn(Entry) -> Truth,
) -> Int {
  source = real_load(Wire { transformer, phase: move.from }, homes, truth)
  destination = real_load(Wire { transformer, phase: move.to }, homes, truth)
  source + balance.shifted_onto(move.from, made) - destination - balance.shifted_onto(move.to, made)
}

spec fn real_load(wire: Wire, homes: [Entry], truth: fn(Entry) -> Truth) -> Int {
  homes.sum(home => if truth(home).wire == wire { truth(home).watts } else { 0 })
}

// The least that the real gap could be, going by what the server knows.
spec fn smallest_gap(
  move: Move,
  made: [Move],
  transformer: Transformer,
  homes: [Entry],
  unassigned: [Entry],
) -> Int {
  from = Wire { transformer, phase: move.from }
  to = Wire { transformer, phase: move.to }
  heaviest = largest_known_load(homes)
  source = loads.known_watts(from, homes)
    - loads.silent_count(from, homes) * heaviest
    + balance.shifted_onto(move.from, made)
  destination = loads.known_watts(to, homes)
    + loads.silent_count(to, homes) * heaviest
    + balance.shifted_onto(move.to, made)
  source - destination - watts_in_doubt(transformer, unassigned, heaviest)
}

spec fn watts_in_doubt(transformer: Transformer, unassigned: [Entry], heaviest: Int) -> Int {
  unassigned.sum(home => if is_in_doubt(home, transformer) {
    (home.watts else heaviest).abs()
  } else {
    0
  })
}

proof fn doubt_covers(
  move: Move,
  made: [Move],
  transformer: Transformer,
  homes: [Entry],
  unassigned: [Entry],
  truth: fn(Entry) -> Truth,
) {
  require every home in homes + unassigned {
    is_within_limits(home, truth(home), transformer, homes)
  }

  require every home in homes { home.placement.wire() is not none }
  require every home in unassigned { home.placement.wire() is none }
  claim real_gap(move, made, transformer, homes + unassigned, truth)
    >= smallest_gap(move, made, transformer, homes, unassigned)

  spec from = Wire { transformer, phase: move.from }
  spec to = Wire { transformer, phase: move.to }
  spec heaviest = largest_known_load(homes)
  silent_homes_are_covered(from, homes, truth, heaviest)
  silent_homes_are_covered(to, homes, truth, heaviest)
  unassigned_homes_are_covered(from, to, unassigned, truth, heaviest)
}

proof fn silent_homes_are_covered(
  wire: Wire,
  homes: [Entry],
  truth: fn(Entry) -> Truth,
  heaviest: Int,
) {
  require every home in homes {
    home.placement.wire() == truth(home).wire
      and is_load_within(home, truth(home), wire.transformer, heaviest)
  }

  claim (real_load(wire, homes, truth) - loads.known_watts(wire, homes)).abs()
    <= loads.silent_count(wire, homes) * heaviest

  if homes.size > 0 {
    silent_homes_are_covered(wire, homes[..homes.size - 1], truth, heaviest)
  }
}

proof fn unassigned_homes_are_covered(
  from: Wire,
  to: Wire,
  unassigned: [Entry],
  truth: fn(Entry) -> Truth,
  heaviest: Int,
) {
  require from.transformer == to.transformer and heaviest >= 0
  require every home in unassigned {
    (if truth(home).wire.transformer == from.transformer { is_in_doubt(home, from.transformer) })
      and is_load_within(home, truth(home), from.transformer, heaviest)
  }

  claim real_load(to, unassigned, truth) - real_load(from, unassigned, truth)
    <= watts_in_doubt(from.transformer, unassigned, heaviest)

  if unassigned.size > 0 {
    unassigned_homes_are_covered(from, to, unassigned[..unassigned.size - 1], truth, heaviest)
  }
}

spec fn is_load_within(home: Entry, truth: Truth, transformer: Transformer, heaviest: Int) -> Bool {
  match home.watts {
    some(watts) => truth.watts == watts
    none => truth.wire.transformer != transformer or truth.watts.abs() <= heaviest
  }
}
