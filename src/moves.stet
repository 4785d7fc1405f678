// Decides which homes may be moved, and to which phases. balance.stet picks among those moves.
part moves_proof

import ./balance { Doubt, Move, Totals }
import ./loads
import ./names { HomeId, Phase, Transformer, Wire }
import ./wiring { Entry }

// How much of the hillside couldn't be placed, and so might be on any wire.
type Unplaced = nobody | some_homes | a_whole_group

fn find_unplaced(unassigned: [Entry]) -> Unplaced {
  if unassigned.is_empty() { return :nobody }
  if unassigned.any(entry => entry.group is not none) { :a_whole_group } else { :some_homes }
}

// One transformer's moves, in the order in which to make them, and the loads that they start from.
pub data Advice { transformer: Transformer, totals: Totals, doubt: Doubt, moves: List<Move> }

// Where a crew is sent.
pub type Scope = hillside | transformer(Transformer) | wire(Wire)

// The moves for a crew that makes no others.
pub fn advise_for(scope: Scope, entries: [Entry]) -> List<Advice> {
  // No move is given that the whole hillside's list lacks, and they keep their order.
  claim result.all_distinct(advice => advice.transformer)
  claim if advise(entries) returns all {
    every advice in result {
      any whole in all {
        whole.transformer == advice.transformer
          and balance.is_picked_from(advice.moves, whole.moves)
      }
    }
  }

  // The hillside gets every move, and a transformer all of its own and no other's.
  claim if scope is :hillside { result == advise(entries) }
  claim if scope is :transformer(transformer) {
    result == advise(entries).filter(advice => advice.transformer == transformer)
  }

  // A wire's crew only takes homes off that wire.
  claim if scope is :wire(wire) {
    every advice in result {
      advice.transformer == wire.transformer and every move in advice.moves {
        move.from == wire.phase and starts_at_home(move, wire.transformer, entries)
      }
    }
  }

  // It gets all the moves off that wire, unless one isn't safe without the other wires' moves.
  claim if scope is :wire(wire) and advise(entries) returns all {
    every whole in all {
      if whole.transformer == wire.transformer
          and are_safe_among(off(wire, whole.moves), wire.transformer, entries) {
        any advice in result { advice.moves == off(wire, whole.moves) }
      }
    }
  }

  // These moves are safe by themselves.
  claim every advice in result { are_safe_among(advice.moves, advice.transformer, entries) }

  all = advise(entries)
  match scope {
    :hillside => all
    :transformer(transformer) => all.filter(advice => advice.transformer == transformer)
    :wire(wire) => {
      advice = all.first_where(each => each.transformer == wire.transformer) else return []
      proof kept_moves_are_safe(wire, advice, entries)
      [Advice { ..advice, moves: keep_off_wire(wire, advice) }]
    }
  }
}

// A move off this wire may help only after one off another, which this crew won't make.
fn keep_off_wire(wire: Wire, advice: Advice) -> List<Move> {
  own = advice.moves.filter(move => move.from == wire.phase)
  balance.keep_helpful(advice.totals, advice.doubt, own)
}

pub fn advise(entries: [Entry]) -> List<Advice> {
  // Each transformer that has a home gets one list of moves.
  claim result.all_distinct(advice => advice.transformer)
  claim every entry in entries {
    if entry.placement.wire() is some(wire) {
      any advice in result { advice.transformer == wire.transformer }
    }
  }

  // That list is worked out from all of its homes, and all of the unassigned ones.
  claim every advice in result {
    advice == suggest(
      advice.transformer,
      loads.placed_on(advice.transformer, entries),
      unassigned_in(entries),
    )
  }

  // Its moves are safe, and it holds the loads that they start from.
  claim every advice in result { is_sound(advice, entries) }

  // No move starts from a disputed wire or ends on one.
  claim every advice in result {
    every move in advice.moves { avoids_disputes(move, advice.transformer, entries) }
  }

  // No home is moved twice, even by two transformers' lists.
  claim if entries.all_distinct(entry => entry.id) {
    every i in 0..result.size {
      result[i].moves.all_distinct(move => move.home) and every j in 0..i {
        every move in result[i].moves {
          every other in result[j].moves { move.home != other.home }
        }
      }
    }
  }

  unassigned = entries.filter(entry => entry.placement is :unassigned(_))
  all = loads.by_transformer(entries)
    .map(((transformer, homes)) => suggest(transformer, homes, unassigned))

  // A home is on one transformer, so two lists have no home in common.
  prove every advice in all {
    every move in advice.moves { starts_at_home(move, advice.transformer, entries) }
  }

  all
}

// `homes` are those that are placed on the transformer, and `unassigned` those that are placed on
// none.
fn suggest(transformer: Transformer, homes: [Entry], unassigned: [Entry]) -> Advice {
  claim result.transformer == transformer and has_loads_of(result, homes, unassigned)

  // A move starts from the wire that its home is placed on, and shifts that home's own load. It can
  // only change the phase.
  claim every move in result.moves { starts_at_home(move, transformer, homes) }

  // No home is moved twice.
  claim result.moves.all_distinct(move => move.home)

  // Neither of a move's wires is disputed.
  claim every move in result.moves { avoids_disputes(move, transformer, homes) }

  // A move shifts less than the gap that it's made across, at the smallest that the gap could be.
  claim every i in 0..result.moves.size {
    0
      < result.moves[i].watts
      < smallest_gap(result.moves[i], result.moves[..i], transformer, homes, unassigned)
  }

  unplaced = find_unplaced(unassigned)
  trusted = loads.wires_of(transformer)
    .filter(wire => is_accounted_for(wire, homes, unplaced) and not is_disputed(wire, homes))
  possible = possible_moves(transformer, homes, trusted.map(wire => wire.phase))
  totals = known_totals(transformer, homes)
  doubt = find_doubt(transformer, homes, unassigned)
  Advice { transformer, totals, doubt, moves: balance.choose(totals, doubt, possible) }
}

fn known_totals(transformer: Transformer, homes: [Entry]) -> Totals {
  claim every phase: Phase {
    result[Int(phase)] == loads.net_watts(Wire { transformer, phase }, homes)
  }

  for_each_phase(phase => loads.on(Wire { transformer, phase }, homes).watts)
}

fn find_doubt(transformer: Transformer, homes: [Entry], unassigned: [Entry]) -> Doubt {
  claim result.unassigned_watts
    == watts_in_doubt(transformer, unassigned, largest_known_load(homes))
  claim every phase: Phase {
    result.unknown_watts[Int(phase)]
      == loads.unknown_count(Wire { transformer, phase }, homes) * largest_known_load(homes)
  }

  heaviest = largest_known_load(homes)
  Doubt {
    unassigned_watts: load_in_doubt(transformer, unassigned, heaviest),
    unknown_watts: for_each_phase(
      phase => loads.on(Wire { transformer, phase }, homes).unknown_count * heaviest
    ),
  }
}

fn for_each_phase<T>(value_of: fn(Phase) -> T) -> [T; 3] {
  [value_of(:a), value_of(:b), value_of(:c)]
}

// With no known load this is 0, and there's no home to move either.
fn largest_known_load(homes: [Entry]) -> Int {
  claim result >= 0 and every home in homes {
    if home.watts is some(watts) { watts.abs() <= result }
  }

  homes.filter_map(home => home.watts).map(watts => watts.abs()).max() else 0
}

// Signs are dropped, since an export on a move's source hides as much as a load on its destination.
fn load_in_doubt(transformer: Transformer, unassigned: [Entry], heaviest: Int) -> Int {
  unassigned.sum(home => if is_in_doubt(home, transformer) {
    (home.watts else heaviest).abs()
  } else {
    0
  })
}

// An unassigned home's record is trusted for its transformer, but not for its phase.
pub fn is_in_doubt(home: Entry, transformer: Transformer) -> Bool {
  if home.recorded is some(wire) { wire.transformer == transformer } else { true }
}

fn possible_moves(transformer: Transformer, homes: [Entry], phases: [Phase]) -> List<Move> {
  claim every move in result { starts_at_home(move, transformer, homes) }
  claim every move in result { phases.has(move.from) and phases.has(move.to) }

  var possible = List<Move>()
  for home in homes {
    wire = home.placement.wire() else continue
    watts = home.watts else continue
    if wire.transformer != transformer or not phases.has(wire.phase) or is_anchor(home, homes) {
      continue
    }

    for to in phases {
      if to != wire.phase {
        possible.push(Move { home: home.id, watts, from: wire.phase, to })
      }
    }
  }

  possible
}

// A wire may look light only because its homes haven't been found. Moves would then overload it.
fn is_accounted_for(wire: Wire, homes: [Entry], unplaced: Unplaced) -> Bool {
  if homes.any(home => home.group?.name == :named(wire)) { return true }
  load = loads.on(wire, homes)
  load.unknown_count == 0 and match unplaced {
    :nobody => true
    :some_homes => load.homes > 0
    :a_whole_group => false
  }
}

// One of the verifications in a dispute may be wrong, and then so is the load on its wire.
fn is_disputed(wire: Wire, homes: [Entry]) -> Bool {
  homes.any(home => home.is_disputed() and home.placement.wire() == wire)
}

// Each group keeps its first verified home, or its inferred homes could lose their wire.
fn is_anchor(home: Entry, homes: [Entry]) -> Bool {
  if home.placement is not :verified(_) { return false }
  group = home.group else return false
  first = homes.first_where(
    other => other.group?.number == group.number and other.placement is :verified(_)
  )
  first?.id == home.id
    and homes.any(other => other.group?.number == group.number and other.placement is :inferred(_))
}

spec fn starts_at_home(move: Move, transformer: Transformer, homes: [Entry]) -> Bool {
  any home in homes {
    home.id == move.home
      and home.placement.wire() == Wire { transformer, phase: move.from }
      and home.watts == move.watts
  }
}

// No home in a disputed group was verified on either of the move's wires.
spec fn avoids_disputes(move: Move, transformer: Transformer, homes: [Entry]) -> Bool {
  every home in homes {
    if home.group?.name == :disputed and home.placement is :verified(wire) {
      wire != Wire { transformer, phase: move.from }
        and wire != Wire { transformer, phase: move.to }
    }
  }
}

spec fn unassigned_in(entries: [Entry]) -> [Entry] {
  entries.filter(entry => entry.placement.wire() is none)
}

// What `suggest` claims of its moves.
spec fn are_safe(
  moves: [Move],
  transformer: Transformer,
  homes: [Entry],
  unassigned: [Entry],
) -> Bool {
  moves.all_distinct(move => move.home) and every i in 0..moves.size {
    starts_at_home(moves[i], transformer, homes)
      and 0 < moves[i].watts < smallest_gap(moves[i], moves[..i], transformer, homes, unassigned)
  }
}

spec fn are_safe_among(moves: [Move], transformer: Transformer, entries: [Entry]) -> Bool {
  are_safe(moves, transformer, loads.placed_on(transformer, entries), unassigned_in(entries))
}

// The advice starts from these entries' loads, and its moves are safe.
spec fn is_sound(advice: Advice, entries: [Entry]) -> Bool {
  has_loads_of(advice, loads.placed_on(advice.transformer, entries), unassigned_in(entries))
    and are_safe_among(advice.moves, advice.transformer, entries)
}

spec fn has_loads_of(advice: Advice, homes: [Entry], unassigned: [Entry]) -> Bool {
  heaviest = largest_known_load(homes)
  advice.doubt.unassigned_watts == watts_in_doubt(advice.transformer, unassigned, heaviest)
    and every phase: Phase {
      advice.totals[Int(phase)]
          == loads.net_watts(Wire { transformer: advice.transformer, phase }, homes)
        and advice.doubt.unknown_watts[Int(phase)]
          == loads.unknown_count(Wire { transformer: advice.transformer, phase }, homes) * heaviest
    }
}

spec fn off(wire: Wire, moves: [Move]) -> [Move] { moves.filter(move => move.from == wire.phase) }
