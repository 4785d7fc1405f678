// Compares homes by how their voltage changes from one minute to the next. Changes are used, and
// not levels, since a level says more about a meter's calibration than about its wire.
import ./readings { Minute, Reading, Volts, window_minutes, window_start }

// With fewer changes than this, two homes could look alike by chance.
pub const min_changes = 60

// Anything lower is a blackout, which many wires share.
const min_live_volts: Volts = 50

// A larger change counts as 5%, so that one great sag can't outweigh a day of ordinary dips.
const max_change = 0.05

// How many standard errors a correlation has to be above 0.
const min_t_score = 4.0

// One minus the correlation, in ten-thousandths. It's 0 for homes that move as one, about 10,000
// for unrelated homes, and 20,000 for opposites.
pub type Distance = u16 where it <= max_distance
pub const max_distance = 20_000

// Each list has an item for every minute of the window. Where the change isn't known, both are 0.
pub type Trace { changes: List<F32>, weights: List<F32>, pub readonly change_count: Size }
  where changes.size == window_minutes and weights.size == window_minutes

// `recent` has to be in order, and inside the window.
pub fn Trace.new(recent: [Reading], now: Minute) -> Trace {
  claim result.change_count <= max(recent.size - 1, 0)

  var changes = List.filled(window_minutes, F32(0)), weights = List.filled(window_minutes, F32(0))
  var change_count = 0
  for i in 1..recent.size {
    change = relative_change(recent[i - 1], recent[i]) else continue
    slot = recent[i].minute - window_start(now)
    changes[slot] = F32(change.clamp(-max_change, max_change))
    weights[slot] = 1
    change_count += 1
  }

  Trace { changes, weights, change_count }
}

// A fraction of the voltage, so that 127 V and 220 V supplies are treated alike.
fn relative_change(before: Reading, after: Reading) -> F64? {
  if after.minute != before.minute + 1 { return none }
  if before.volts < min_live_volts or after.volts < min_live_volts { return none }
  F64(after.volts.units - before.volts.units) / F64(before.volts.units)
}

// Compares the minutes that both traces have. Returns none if there are too few, or if either
// voltage never moved in them.
pub fn distance(a: Trace, b: Trace) -> Distance? {
  sums = shared_sums(a, b)
  if sums.count < F64(min_changes) or sums.a_squares == 0.0 or sums.b_squares == 0.0 { return none }
  correlation = sums.products / (sums.a_squares * sums.b_squares).sqrt()
  Distance(((1.0 - correlation) * 10_000.0).round().to_int() else panic("a correlation is finite"))
}

// Over a few hours, two strangers' showers can fall in the same minutes and make them look alike.
// This is the usual t-test of a correlation, with the minutes counted by how much each adds to it.
// So a near-perfect likeness passes on a single dip, and a loose one needs many.
pub fn is_beyond_chance(a: Trace, b: Trace) -> Bool {
  correlation = 1.0 - F64(distance(a, b) else return false) / 10_000.0
  var total = 0.0, squares = 0.0
  for slot, change in a.changes {
    product = F64(change) * F64(b.changes[slot])
    total += product
    squares += product * product
  }

  total > min_t_score * (squares * (1.0 - correlation * correlation)).sqrt()
}

data Sums { count: F64, products: F64, a_squares: F64, b_squares: F64 }

const lanes = 16

expect window_minutes % lanes == 0

// This runs for every pair of homes, and is where a report spends its time.
simd fn shared_sums(a: Trace, b: Trace) -> Sums {
  var count = [F32(0); lanes], products = [F32(0); lanes]
  var a_squares = [F32(0); lanes], b_squares = [F32(0); lanes]
  for block in 0..window_minutes / lanes {
    for lane in 0..lanes {
      slot = block * lanes + lane
      a_change = a.changes[slot] * b.weights[slot]
      b_change = b.changes[slot] * a.weights[slot]
      count[lane] += a.weights[slot] * b.weights[slot]
      products[lane] += a_change * b_change
      a_squares[lane] += a_change * a_change
      b_squares[lane] += b_change * b_change
    }
  }

  Sums {
    count: F64(count.sum()),
    products: F64(products.sum()),
    a_squares: F64(a_squares.sum()),
    b_squares: F64(b_squares.sum()),
  }
}
