// Evens out the load on one transformer's phases, with few moves.
import ./names { HomeId, Phase }
import ./readings { Watts }

// A crew's visit has to narrow the gap between two phases by this many watts.
const min_narrowing = 100

// Two phases are even enough if their gap is within this share of the average phase's load.
const tolerance_percent = 10

// The watts on phases a, b and c.
pub type Totals = [Int; 3]

// The most watts that the totals may leave out, in either direction.
pub data Doubt {
  unassigned_watts: Size,    // For the unassigned homes, which may be on any phase.
  unknown_watts: [Size; 3],  // For each phase's own homes whose load isn't known.
}

pub data Move { home: HomeId, watts: Watts, from: Phase, to: Phase }

// Picks from the possible moves, the most useful first, and at most one for each home.
pub fn choose(start: Totals, doubt: Doubt, possible: [Move]) -> List<Move> {
  claim every move in result { possible.has(move) }
  claim every i in 0..result.size {
    every j in 0..i { result[i].home != result[j].home }
  }

  // Each move is smaller than the gap that it's made across, however the doubt turns out.
  claim every i in 0..result.size {
    0 < result[i].watts < gap_after(start, result[..i], result[i]) - most_hidden(doubt, result[i])
  }

  // No phase ends up heavier than the heaviest was, or lighter than the lightest was.
  claim every phase: Phase { is_within(load_after(start, result, phase), start) }

  var totals = start, remaining = copy possible, chosen = List<Move>()
  loop {
    invariant every phase: Phase {
      totals[Int(phase)] == load_after(start, chosen, phase)
        and is_within(totals[Int(phase)], start)
    }

    invariant every i in 0..chosen.size {
      0 < chosen[i].watts < gap_after(start, chosen[..i], chosen[i]) - most_hidden(doubt, chosen[i])
    }

    invariant every move in remaining {
      possible.has(move) and every made in chosen { made.home != move.home }
    }

    move = best_move(totals, doubt, remaining) else return chosen
    make(move, edit totals)
    remaining.retain(other => other.home != move.home)
    chosen.push(move)
  }
}

// Leaves out each move that might not help, once just the earlier ones that are kept have been
// made.
pub fn keep_helpful(start: Totals, doubt: Doubt, moves: [Move]) -> List<Move> {
  // No move is added, changed or put out of order.
  claim is_picked_from(result, moves)

  // Those that are kept all help, and none is left out if they all did.
  claim all_fit(start, doubt, result)
  claim if all_fit(start, doubt, moves) { result == moves }

  // No phase ends up heavier than the heaviest was, or lighter than the lightest was.
  claim if every move in moves { move.watts > 0 } {
    every phase: Phase { is_within(load_after(start, result, phase), start) }
  }

  var totals = start, kept = List<Move>()
  for at, move in moves {
    invariant every phase: Phase { totals[Int(phase)] == load_after(start, kept, phase) }
    invariant is_picked_from(kept, moves[..at])
    invariant if every each in moves { each.watts > 0 } {
      every phase: Phase { is_within(totals[Int(phase)], start) }
    }

    if not is_sure_to_help(move, totals, doubt) { continue }
    make(move, edit totals)
    kept.push(move)
  }

  kept
}

fn make(move: Move, edit totals: Totals) {
  totals[Int(move.from)] -= move.watts
  totals[Int(move.to)] += move.watts
}

fn best_move(totals: Totals, doubt: Doubt, possible: [Move]) -> Move? {
  // A move brings its two phases closer together.
  claim if result is some(move) {
    possible.has(move)
      and 0 < move.watts < totals[Int(move.from)] - totals[Int(move.to)] - most_hidden(doubt, move)
  }

  // This is half of the fall in the sum of the loads' squares, which is what heats the cables.
  possible
    .filter(move => is_worthwhile(move, totals, doubt) and is_sure_to_help(move, totals, doubt))
    .max_by(move => move.watts * (gap(move, totals) - move.watts))
}

fn is_worthwhile(move: Move, totals: Totals, doubt: Doubt) -> Bool {
  before = gap(move, totals) - allowance(move, doubt)
  after = (before - 2 * move.watts).abs()
  average = totals.sum(watts => watts.abs()) / 3
  before * 100 > average * tolerance_percent and before - after >= min_narrowing
}

// The allowance leaves out the source's unknown loads, which narrow the gap too if they're exports.
fn is_sure_to_help(move: Move, totals: Totals, doubt: Doubt) -> Bool {
  move.watts < gap(move, totals) - allowance(move, doubt) - doubt.unknown_watts[Int(move.from)]
}

fn allowance(move: Move, doubt: Doubt) -> Int {
  doubt.unassigned_watts + doubt.unknown_watts[Int(move.to)]
}

fn gap(move: Move, totals: Totals) -> Int { totals[Int(move.from)] - totals[Int(move.to)] }

spec fn load_after(start: Totals, moves: [Move], phase: Phase) -> Int {
  start[Int(phase)] + shifted_onto(phase, moves)
}

pub spec fn shifted_onto(phase: Phase, moves: [Move]) -> Int {
  moves.sum(move => if move.to == phase { move.watts } else { 0 })
    - moves.sum(move => if move.from == phase { move.watts } else { 0 })
}

spec fn gap_after(start: Totals, earlier: [Move], move: Move) -> Int {
  load_after(start, earlier, move.from) - load_after(start, earlier, move.to)
}

spec fn most_hidden(doubt: Doubt, move: Move) -> Int {
  doubt.unassigned_watts + doubt.unknown_watts[Int(move.from)] + doubt.unknown_watts[Int(move.to)]
}

spec fn is_within(watts: Int, totals: Totals) -> Bool {
  min(totals[0], min(totals[1], totals[2])) <= watts <= max(totals[0], max(totals[1], totals[2]))
}

// Each move is smaller than the gap that it's made across, however the doubt turns out.
pub spec fn all_fit(start: Totals, doubt: Doubt, moves: [Move]) -> Bool {
  every i in 0..moves.size {
    moves[i].watts < gap_after(start, moves[..i], moves[i]) - most_hidden(doubt, moves[i])
  }
}

// Leaving some moves out of `all` gives `picked`.
pub spec fn is_picked_from(picked: [Move], all: [Move]) -> Bool {
  claim if picked == all { result }
  claim if result {
    every move in picked { all.has(move) }
  }

  claim if result and all.all_distinct(move => move.home) { picked.all_distinct(move => move.home) }

  last = all.last() else return picked.size == 0
  earlier = all[..all.size - 1]
  is_picked_from(picked, earlier)
    or (picked.last() == last and is_picked_from(picked[..picked.size - 1], earlier))
}

pub proof fn picked_from_filtered(picked: [Move], all: [Move], keeps: fn(Move) -> Bool) {
  claim if is_picked_from(picked, all.filter(keeps)) { is_picked_from(picked, all) }

  if all.size > 0 {
    picked_from_filtered(picked, all[..all.size - 1], keeps)
    if picked.size > 0 {
      picked_from_filtered(picked[..picked.size - 1], all[..all.size - 1], keeps)
    }
  }
}
