// Decides which homes may be moved, and to which phases. balance.stet picks among those moves.
part moves_help

import ./balance { Doubt, Move, Totals }
import ./loads
import ./names { Phase, Transformer, Wire }
import ./wiring { Entry }

// How much of the hillside couldn't be placed, and so might be on any wire.
type Unplaced = nobody | some_homes | a_whole_group

fn find_unplaced(unassigned: [Entry]) -> Unplaced {
  if unassigned.is_empty() { return :nobody }
  if unassigned.any(entry => entry.group is not none) { :a_whole_group } else { :some_homes }
}

// `homes` are those that are placed on the transformer, and `unassigned` those that are placed on
// none.
pub fn suggest(transformer: Transformer, homes: [Entry], unassigned: [Entry]) -> List<Move> {
  // A move starts from the wire that its home is placed on. It can only change the phase.
  claim every move in result { starts_at_home(move, transformer, homes) }

  // A move shifts less than the gap that it's made across, at the smallest that the gap could be.
  claim every i in 0..result.size {
    0 < result[i].watts < smallest_gap(result[i], result[..i], transformer, homes, unassigned)
  }

  unplaced = find_unplaced(unassigned)
  known = loads.wires_of(transformer).filter(wire => is_load_known(wire, homes, unplaced))
  possible = possible_moves(transformer, homes, known.map(wire => wire.phase))
  balance.choose(
    known_totals(transformer, homes),
    find_doubt(transformer, homes, unassigned),
    possible,
  )
}

fn known_totals(transformer: Transformer, homes: [Entry]) -> Totals {
  claim every phase: Phase {
    result[Int(phase)] == loads.known_watts(Wire { transformer, phase }, homes)
  }

  for_each_phase(phase => loads.on(Wire { transformer, phase }, homes).watts)
}

fn find_doubt(transformer: Transformer, homes: [Entry], unassigned: [Entry]) -> Doubt {
  claim result.unassigned == watts_in_doubt(transformer, unassigned, largest_known_load(homes))
  claim every phase: Phase {
    result.silent[Int(phase)]
      == loads.silent_count(Wire { transformer, phase }, homes) * largest_known_load(homes)
  }

  heaviest = largest_known_load(homes)
  Doubt {
    unassigned: load_in_doubt(transformer, unassigned, heaviest),
    silent: for_each_phase(
      phase => loads.on(Wire { transformer, phase }, homes).unmeasured * heaviest
    ),
  }
}

fn for_each_phase<T>(value_of: fn(Phase) -> T) -> [T; 3] {
  [value_of(:a), value_of(:b), value_of(:c)]
}

// With no known load this is 0, and there's no home to move either.
fn largest_known_load(homes: [Entry]) -> Int {
  claim result >= 0 and every home in homes {
    if home.watts is some(watts) { watts.abs() <= result }
  }

  homes.filter_map(home => home.watts).map(watts => watts.abs()).max() else 0
}

// Signs are dropped, since an export on a move's source hides as much as a load on its destination.
fn load_in_doubt(transformer: Transformer, unassigned: [Entry], heaviest: Int) -> Int {
  unassigned.sum(home => if is_in_doubt(home, transformer) {
    (home.watts else heaviest).abs()
  } else {
    0
  })
}

// A record is trusted for its transformer, but not for its phase.
fn is_in_doubt(home: Entry, transformer: Transformer) -> Bool {
  if home.recorded is some(wire) { wire.transformer == transformer } else { true }
}

fn possible_moves(transformer: Transformer, homes: [Entry], phases: [Phase]) -> List<Move> {
  claim every move in result { starts_at_home(move, transformer, homes) }

  var possible = List<Move>()
  for home in homes {
    wire = home.placement.wire() else continue
    watts = home.watts else continue
    if wire.transformer != transformer or not phases.has(wire.phase) or is_anchor(home, homes) {
      continue
    }

    for to in phases {
      if to != wire.phase {
        possible.push(Move { home: home.id, watts, from: wire.phase, to })
      }
    }
  }

  possible
}

// A wire may look light only because its homes haven't been found. Moves would then overload it.
fn is_load_known(wire: Wire, homes: [Entry], unplaced: Unplaced) -> Bool {
  if homes.any(home => home.group?.name == :named(wire)) { return true }
  load = loads.on(wire, homes)
  load.unmeasured == 0 and match unplaced {
    :nobody => true
    :some_homes => load.homes > 0
    :a_whole_group => false
  }
}

// Each group keeps its first verified home, or its inferred homes could lose their wire.
fn is_anchor(home: Entry, homes: [Entry]) -> Bool {
  if home.placement is not :verified(_) { return false }
  group = home.group else return false
  first = homes.first_where(
    other => other.group?.number == group.number and other.placement is :verified(_)
  )
  first?.id == home.id
    and homes.any(other => other.group?.number == group.number and other.placement is :inferred(_))
}

spec fn starts_at_home(move: Move, transformer: Transformer, homes: [Entry]) -> Bool {
  any home in homes {
    home.id == move.home and home.placement.wire() == Wire { transformer, phase: move.from }
  }
}
