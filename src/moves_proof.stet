// The proof of rule 6 in NOTES.md: each suggested move helps, by the real loads and not just those
// that the server knows. None of this file runs.
part of moves

// What's really so of a home, which the server may not know.
pub spec data Truth { wire: Wire, watts: Int }

// Wherever the unassigned homes are, and whatever the unknown loads are, each move brings
// its two phases closer. The real loads are those of all the homes, on the wires where the crew has
// left them, and take no notice of the watts that a move names. The crew makes just its scope's
// moves.
pub proof fn moves_help(scope: Scope, entries: [Entry], truth: fn(Entry) -> Truth) {
  require entries.all_distinct(entry => entry.id)

  claim if advise_for(scope, entries) returns all {
    every advice in all {
      if are_within_limits(entries, truth, advice.transformer) {
        every i, move in advice.moves {
          real_gap(move, advice.moves[..i + 1], advice.transformer, entries, truth).abs()
            < real_gap(move, advice.moves[..i], advice.transformer, entries, truth)
        }
      }
    }
  }

  if advise_for(scope, entries) returns all {
    prove every advice in all {
      if are_within_limits(entries, truth, advice.transformer) {
        every i, move in advice.moves {
          real_gap(move, advice.moves[..i + 1], advice.transformer, entries, truth).abs()
            < real_gap(move, advice.moves[..i], advice.transformer, entries, truth)
        }
      }
    } by {
      safe_moves_help(advice.moves, advice.transformer, entries, truth)
    }
  }
}

// Of a home that's placed on another transformer, all that matters is that it isn't really on this.
spec fn are_within_limits(
  entries: [Entry],
  truth: fn(Entry) -> Truth,
  transformer: Transformer,
) -> Bool {
  every home in entries {
    if home.placement.wire() is some(wire) and wire.transformer != transformer {
      truth(home).wire.transformer != transformer
    } else {
      is_within_limits(home, truth(home), transformer, loads.placed_on(transformer, entries))
    }
  }
}

// The limits that README.md gives. `homes` are those that are placed on the transformer.
spec fn is_within_limits(
  home: Entry,
  truth: Truth,
  transformer: Transformer,
  homes: [Entry],
) -> Bool {
  is_wire_right = match home.placement.wire() {
    some(wire) => truth.wire == wire
    none => if home.recorded is some(wire) {
      truth.wire.transformer == wire.transformer
    } else {
      true
    }
  }

  is_wire_right and match home.watts {
    some(watts) => truth.watts == watts
    none => truth.wire.transformer != transformer or any other in homes {
      other.watts is some(watts) and truth.watts.abs() <= watts.abs()
    }
  }
}

// How much more the move's source really carries than its destination, once `made` have been made.
spec fn real_gap(
  move: Move,
  made: [Move],
  transformer: Transformer,
  homes: [Entry],
  truth: fn(Entry) -> Truth,
) -> Int {
  load_after(move.from, made, transformer, homes, truth)
    - load_after(move.to, made, transformer, homes, truth)
}

spec fn load_after(
  phase: Phase,
  made: [Move],
  transformer: Transformer,
  homes: [Entry],
  truth: fn(Entry) -> Truth,
) -> Int {
  homes.sum(
    home => if wire_after(home.id, truth(home).wire, made, transformer)
        == Wire { transformer, phase } {
      truth(home).watts
    } else {
      0
    }
  )
}

// Where a home that began on `first` is, once `made` have been made.
spec fn wire_after(home: HomeId, first: Wire, made: [Move], transformer: Transformer) -> Wire {
  claim if every move in made { move.home != home } { result == first }

  move = made.last() else return first
  if move.home == home { return Wire { transformer, phase: move.to } }
  wire_after(home, first, made[..made.size - 1], transformer)
}

// ## Why they help

proof fn safe_moves_help(
  moves: [Move],
  transformer: Transformer,
  entries: [Entry],
  truth: fn(Entry) -> Truth,
) {
  require entries.all_distinct(entry => entry.id) and are_within_limits(entries, truth, transformer)
  require are_safe(
    moves,
    transformer,
    loads.placed_on(transformer, entries),
    unassigned_in(entries),
  )

  spec homes = loads.placed_on(transformer, entries)
  spec unassigned = unassigned_in(entries)
  claim every i, move in moves {
    real_gap(move, moves[..i + 1], transformer, entries, truth).abs()
      < real_gap(move, moves[..i], transformer, entries, truth)
  } by {
    prove every each in moves { is_real(each, transformer, entries, truth) }
    moves_shift_their_watts(moves[..i], transformer, entries, truth)
    moves_shift_their_watts(moves[..i + 1], transformer, entries, truth)
    others_add_nothing(Wire { transformer, phase: move.from }, entries, truth)
    others_add_nothing(Wire { transformer, phase: move.to }, entries, truth)
    doubt_covers(move, moves[..i], transformer, homes, unassigned, truth)
    prove real_gap(move, moves[..i], transformer, entries, truth) > move.watts
    prove real_gap(move, moves[..i + 1], transformer, entries, truth)
      == real_gap(move, moves[..i], transformer, entries, truth)
        - if move.from == move.to { 0 } else { 2 * move.watts }
  }
}

// The move's home is really on its source, and really has that load.
spec fn is_real(
  move: Move,
  transformer: Transformer,
  homes: [Entry],
  truth: fn(Entry) -> Truth,
) -> Bool {
  any home in homes {
    home.id == move.home
      and truth(home).wire == Wire { transformer, phase: move.from }
      and truth(home).watts == move.watts
  }
}

proof fn moves_shift_their_watts(
  made: [Move],
  transformer: Transformer,
  homes: [Entry],
  truth: fn(Entry) -> Truth,
) {
  require homes.all_distinct(home => home.id) and made.all_distinct(move => move.home)
  require every move in made { is_real(move, transformer, homes, truth) }
  claim every phase: Phase {
    load_after(phase, made, transformer, homes, truth)
      == real_load(Wire { transformer, phase }, homes, truth) + balance.shifted_onto(phase, made)
  }

  if made.last() is some(move) and homes.find_where(home => home.id == move.home) is some(at) {
    spec earlier = made[..made.size - 1]
    moves_shift_their_watts(earlier, transformer, homes, truth)
    prove every phase: Phase {
      load_after(phase, made, transformer, homes, truth)
        == load_after(phase, earlier, transformer, homes, truth)
          + (if move.to == phase { move.watts } else { 0 })
          - (if move.from == phase { move.watts } else { 0 })
    } by {
      sum_differs_at(
        homes,
        at,
        home => if wire_after(home.id, truth(home).wire, made, transformer)
            == Wire { transformer, phase } {
          truth(home).watts
        } else {
          0
        },
        home => if wire_after(home.id, truth(home).wire, earlier, transformer)
            == Wire { transformer, phase } {
          truth(home).watts
        } else {
          0
        },
      )
    }
  }
}

// The homes that are placed on other transformers put no load on this wire.
proof fn others_add_nothing(wire: Wire, entries: [Entry], truth: fn(Entry) -> Truth) {
  require every home in entries {
    if home.placement.wire() is some(placed) {
      placed.transformer == wire.transformer or truth(home).wire != wire
    }
  }

  claim real_load(wire, entries, truth)
    == real_load(wire, loads.placed_on(wire.transformer, entries), truth)
      + real_load(wire, unassigned_in(entries), truth)

  if entries.size > 0 { others_add_nothing(wire, entries[..entries.size - 1], truth) }
}

spec fn real_load(wire: Wire, homes: [Entry], truth: fn(Entry) -> Truth) -> Int {
  homes.sum(home => if truth(home).wire == wire { truth(home).watts } else { 0 })
}

// The least that the real gap could be, going by what the server knows.
spec fn smallest_gap(
  move: Move,
  made: [Move],
  transformer: Transformer,
  homes: [Entry],
  unassigned: [Entry],
) -> Int {
  from = Wire { transformer, phase: move.from }
  to = Wire { transformer, phase: move.to }
  heaviest = largest_known_load(homes)
  source = loads.net_watts(from, homes)
    - loads.unknown_count(from, homes) * heaviest
    + balance.shifted_onto(move.from, made)
  destination = loads.net_watts(to, homes)
    + loads.unknown_count(to, homes) * heaviest
    + balance.shifted_onto(move.to, made)
  source - destination - watts_in_doubt(transformer, unassigned, heaviest)
}

spec fn watts_in_doubt(transformer: Transformer, unassigned: [Entry], heaviest: Int) -> Int {
  unassigned.sum(home => if is_in_doubt(home, transformer) {
    (home.watts else heaviest).abs()
  } else {
    0
  })
}

proof fn doubt_covers(
  move: Move,
  made: [Move],
  transformer: Transformer,
  homes: [Entry],
  unassigned: [Entry],
  truth: fn(Entry) -> Truth,
) {
  require every home in homes + unassigned {
    is_within_limits(home, truth(home), transformer, homes)
  }

  require every home in homes { home.placement.wire() is not none }
  require every home in unassigned { home.placement.wire() is none }

  spec from = Wire { transformer, phase: move.from }
  spec to = Wire { transformer, phase: move.to }
  claim real_load(from, homes + unassigned, truth)
      + balance.shifted_onto(move.from, made)
      - real_load(to, homes + unassigned, truth)
      - balance.shifted_onto(move.to, made)
    >= smallest_gap(move, made, transformer, homes, unassigned)

  spec heaviest = largest_known_load(homes)
  unknown_loads_are_covered(from, homes, truth, heaviest)
  unknown_loads_are_covered(to, homes, truth, heaviest)
  unassigned_homes_are_covered(from, to, unassigned, truth, heaviest)
}

proof fn unknown_loads_are_covered(
  wire: Wire,
  homes: [Entry],
  truth: fn(Entry) -> Truth,
  heaviest: Int,
) {
  require every home in homes {
    home.placement.wire() == truth(home).wire
      and is_load_within(home, truth(home), wire.transformer, heaviest)
  }

  claim (real_load(wire, homes, truth) - loads.net_watts(wire, homes)).abs()
    <= loads.unknown_count(wire, homes) * heaviest

  if homes.size > 0 {
    unknown_loads_are_covered(wire, homes[..homes.size - 1], truth, heaviest)
  }
}

proof fn unassigned_homes_are_covered(
  from: Wire,
  to: Wire,
  unassigned: [Entry],
  truth: fn(Entry) -> Truth,
  heaviest: Int,
) {
  require from.transformer == to.transformer and heaviest >= 0
  require every home in unassigned {
    (if truth(home).wire.transformer == from.transformer { is_in_doubt(home, from.transformer) })
      and is_load_within(home, truth(home), from.transformer, heaviest)
  }

  claim real_load(to, unassigned, truth) - real_load(from, unassigned, truth)
    <= watts_in_doubt(from.transformer, unassigned, heaviest)

  if unassigned.size > 0 {
    unassigned_homes_are_covered(from, to, unassigned[..unassigned.size - 1], truth, heaviest)
  }
}

spec fn is_load_within(home: Entry, truth: Truth, transformer: Transformer, heaviest: Int) -> Bool {
  match home.watts {
    some(watts) => truth.watts == watts
    none => truth.wire.transformer != transformer or truth.watts.abs() <= heaviest
  }
}

// ## Why one wire's moves help without the others'

proof fn kept_moves_are_safe(wire: Wire, advice: Advice, entries: [Entry]) {
  require entries.size <= Size.max_items()
  require advice.transformer == wire.transformer and is_sound(advice, entries)

  spec own = off(wire, advice.moves)
  claim if keep_off_wire(wire, advice) returns kept {
    balance.is_picked_from(kept, advice.moves)
      and are_safe_among(kept, wire.transformer, entries)
      and (if are_safe_among(own, wire.transformer, entries) { kept == own })
      and every move in kept {
        move.from == wire.phase and starts_at_home(move, wire.transformer, entries)
      }
  }

  spec homes = loads.placed_on(wire.transformer, entries)
  spec unassigned = unassigned_in(entries)
  if keep_off_wire(wire, advice) returns kept {
    balance.picked_from_filtered(kept, advice.moves, move => move.from == wire.phase)
    prove every move in kept {
      starts_at_home(move, wire.transformer, homes) and move.watts > 0
    }

    prove every i in 0..kept.size {
      kept[i].watts < smallest_gap(kept[i], kept[..i], wire.transformer, homes, unassigned)
    }

    prove if are_safe(own, wire.transformer, homes, unassigned) {
      balance.all_fit(advice.totals, advice.doubt, own)
    }
  }
}
