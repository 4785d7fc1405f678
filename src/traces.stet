// Compares homes by how their voltage changes from one minute to the next. Changes are used, and
// not levels, since a level says more about a meter's calibration than about its wire.
import ./readings { Minute, Reading, Volts, window_minutes, window_start }

// With fewer changes than this, two homes could look alike by chance.
pub const min_changes = 60

// A larger change counts as 5%, so that one great sag can't outweigh a day of ordinary dips.
const max_change = 0.05

// A stuck meter may still flicker, by 0.1 V to either side.
const max_flicker: Volts = 0.2

// How many standard errors a correlation has to be above 0.
const min_t_score = 4.0

// One dip changes the voltage in two minutes, as it falls and as it rises.
const spare_minutes = 2

// One minus the correlation, in ten-thousandths. It's 0 for homes that move as one, about 10,000
// for unrelated homes, and 20,000 for opposites.
pub type Distance = u16 where it <= max_distance
pub const max_distance = 20_000

// Homes are never alike below a correlation of 0.6, and always are from 0.999.
pub const max_reach = 4_000
pub const min_reach = 10

// Each list has an item for every minute of the window. Where the change isn't known, both are 0.
pub type Trace {
  changes: List<F32>,
  weights: List<F32>,
  pub readonly change_count: Size,
  stuck_from: Int,  // The slot from which the meter seems stuck, or else the window's end.
} where changes.size == window_minutes and weights.size == window_minutes

// `recent` has to be in order, and inside the window.
pub fn Trace.new(recent: [Reading], now: Minute) -> Trace {
  claim result.change_count <= max(recent.size - 1, 0)

  var changes = List.filled(window_minutes, F32(0)), weights = List.filled(window_minutes, F32(0))
  var change_count = 0
  for i in 1..recent.size {
    change = relative_change(recent[i - 1], recent[i]) else continue
    slot = slot_of(recent[i], now)
    changes[slot] = F32(change.clamp(-max_change, max_change))
    weights[slot] = 1
    change_count += 1
  }

  Trace { changes, weights, change_count, stuck_from: find_stuck_from(recent, now) }
}

fn slot_of(reading: Reading, now: Minute) -> Int { reading.minute - window_start(now) }

// A meter seems stuck since its last real change, if it has had `min_changes` flickers since then.
// One that has never had a real change is stuck throughout.
fn find_stuck_from(recent: [Reading], now: Minute) -> Int {
  var flickers = 0
  for i in reverse 1..recent.size {
    if not shows_change(recent[i - 1], recent[i]) { continue }
    if (recent[i].volts - recent[i - 1].volts).abs() > max_flicker {
      return if flickers >= min_changes { slot_of(recent[i], now) + 1 } else { window_minutes }
    }

    flickers += 1
  }

  0
}

// The state has already dropped the blackouts from a report's readings. But a Trace can be made
// from any readings, and a change from 0 V would be a division by zero.
fn shows_change(before: Reading, after: Reading) -> Bool {
  after.minute == before.minute + 1 and not before.is_blackout() and not after.is_blackout()
}

// A fraction of the voltage, so that 127 V and 220 V supplies are treated alike.
fn relative_change(before: Reading, after: Reading) -> F64? {
  if not shows_change(before, after) { return none }
  F64(after.volts.units - before.volts.units) / F64(before.volts.units)
}

// How much the hillside's voltages moved in each minute of the window, as a multiple of the usual.
pub type Roughness { by_minute: List<F32> } where by_minute.size == window_minutes

pub fn Roughness.new(homes: [Trace]) -> Roughness {
  var squares = List.filled(window_minutes, 0.0), counts = List.filled(window_minutes, 0.0)
  for home in homes {
    // A stuck meter's hours would pass for calm ones, and make all the rest look rough.
    for slot, change in home.changes[..home.stuck_from] {
      squares[slot] += F64(change * change)
      counts[slot] += F64(home.weights[slot])
    }
  }

  if squares.all(total => total == 0.0) { return even }
  means = List.filled_by(window_minutes, slot => squares[slot] / max(counts[slot], 1.0))
  usual = means.sum() / F64(counts.count(count => count > 0.0))
  Roughness { by_minute: means.map(mean => F32(mean / usual)) }
}

const even = Roughness { by_minute: List.filled(window_minutes, F32(1)) }

// Compares the minutes that both traces have. Returns none if there are too few, or if either
// voltage never moved in them.
//
// While the grid sways, all homes look alike. So if those minutes were rougher than usual, the
// distance is stretched by as much, and can then be set against one that's from other minutes.
pub fn distance(a: Trace, b: Trace, roughness: Roughness) -> Distance? {
  sums = shared_sums(a, b, roughness)
  if sums.count < F64(min_changes) or sums.a_squares == 0.0 or sums.b_squares == 0.0 { return none }
  correlation = sums.products / (sums.a_squares * sums.b_squares).sqrt()
  stretch = max(sums.roughness / sums.count, 1.0)
  apart = ((1.0 - correlation) * stretch * 10_000.0).round().to_int()
    else panic("a correlation is finite")

  // The stretch can take it past either end, since rounding may leave a correlation just over 1.
  Distance(apart.clamp(0, max_distance))
}

// Over a few hours, two strangers' showers can fall in the same minutes and make them look alike.
// So can one step of the grid. A likeness has to hold even without the minutes that add most to it.
pub fn is_beyond_chance(a: Trace, b: Trace) -> Bool {
  if not passes_t_test(a, b) { return false }

  // The weights stay, so these minutes still count toward the 60 that two homes have to share.
  var a_rest = copy a, b_rest = copy b
  for _ in 0..spare_minutes {
    slot =
      contributions(a_rest, b_rest).find_max_by(each => each) else panic("the window isn't empty")
    a_rest.changes[slot] = 0
    b_rest.changes[slot] = 0
  }

  passes_t_test(a_rest, b_rest)
}

// This is the usual t-test of a correlation, with the minutes counted by how much each adds to it.
// So a near-perfect likeness passes on a single change, and a loose one needs many.
fn passes_t_test(a: Trace, b: Trace) -> Bool {
  correlation = 1.0 - F64(distance(a, b, even) else return false) / 10_000.0
  var total = 0.0, squares = 0.0
  for product in contributions(a, b) {
    total += product
    squares += product * product
  }

  total > min_t_score * (squares * (1.0 - correlation * correlation)).sqrt()
}

// What each minute adds to the likeness.
fn contributions(a: Trace, b: Trace) -> List<F64> {
  List.filled_by(window_minutes, slot => F64(a.changes[slot]) * F64(b.changes[slot]))
}

data Sums { count: F64, products: F64, a_squares: F64, b_squares: F64, roughness: F64 }

const lanes = 16

expect window_minutes % lanes == 0

// This runs for every pair of homes, and is where a report spends its time.
simd fn shared_sums(a: Trace, b: Trace, roughness: Roughness) -> Sums {
  var count = [F32(0); lanes], products = [F32(0); lanes]
  var a_squares = [F32(0); lanes], b_squares = [F32(0); lanes], rough = [F32(0); lanes]
  for block in 0..window_minutes / lanes {
    for lane in 0..lanes {
      slot = block * lanes + lane
      a_change = a.changes[slot] * b.weights[slot]
      b_change = b.changes[slot] * a.weights[slot]
      weight = a.weights[slot] * b.weights[slot]
      count[lane] += weight
      rough[lane] += weight * roughness.by_minute[slot]
      products[lane] += a_change * b_change
      a_squares[lane] += a_change * a_change
      b_squares[lane] += b_change * b_change
    }
  }

  Sums {
    count: F64(count.sum()),
    products: F64(products.sum()),
    a_squares: F64(a_squares.sum()),
    b_squares: F64(b_squares.sum()),
    roughness: F64(rough.sum()),
  }
}
