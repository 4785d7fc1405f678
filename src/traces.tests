import random
import ./samples { dipping_at, now, series }

fn dip(minute: Int, period: Int) -> Int {
  if minute % period == 0 { 100 } else { 0 }
}

fn apart(a: [Reading], b: [Reading]) -> Distance? { distance(Trace(a, now), Trace(b, now), even) }

test "homes that dip together are close, whatever their voltage" {
  home = series(300, i => 12_700 - dip(i, 7))
  expect apart(home, series(300, i => 22_000 - 2 * dip(i, 7))) == 0
  expect apart(home, series(300, i => 12_700 - dip(i, 11))) is some(9_500..=10_500)
  expect apart(home, series(300, i => 12_700 + dip(i, 7))) == 20_000
}

test "it takes 60 shared changes to compare two homes" {
  day = series(window_minutes, i => 12_700 - dip(i, 7))
  expect apart(day, day[..61]) == 0
  expect apart(day, day[..60]) is none
  expect apart(day[..700], day[650..]) is none
  expect apart(day, []) is none
}

test "a stuck meter matches nothing, not even another" {
  expect apart(series(300, _ => 12_700), series(300, _ => 12_700)) is none
}

test "no change is taken across a gap or a blackout" {
  expect Trace(series(300, _ => 12_700).filter(each => each.minute % 2 == 0), now).change_count == 0
  expect Trace(series(10, i => if i == 5 { 0 } else { 12_700 }), now).change_count == 7
}

test "one great sag doesn't make strangers look alike" {
  a = series(window_minutes, i => if i == 500 { 7_000 } else { 12_700 - dip(i, 7) })
  b = series(window_minutes, i => if i == 500 { 7_000 } else { 12_700 - dip(i, 11) })
  expect apart(a, b) is some(found) and found > 7_500
}

test "a likeness that's only seen in the hillside's roughest minutes counts for less" {
  // The first 100 changes are 0, and the last 100 have the grid's sway of 2 V.
  a = series(201, i => if i <= 100 { 12_700 } else { 12_700 + 200 * (i % 2) - dip(i, 7) })
  b = series(201, i => if i <= 100 { 12_700 } else { 12_700 + 200 * (i % 2) - dip(i, 11) })
  whole = Trace(a, now)
  late = Trace(b[100..], now)
  roughness = Roughness([whole, late])
  plain = apart(a, b) else panic("they can be compared")
  expect distance(whole, Trace(b, now), roughness) == plain
  expect distance(whole, late, roughness) is some(found)
    and (Int(found) - 2 * Int(plain)).abs() <= 1
}

fn plain_changes(recent: [Reading]) -> Map<Minute, F64> {
  live = recent.filter(each => each.volts >= 50)
  volts = Map.of(live, each => (each.minute, F64(each.volts.units)))
  var changes = Map<Minute, F64>()
  for minute, after in volts {
    before = volts.get(minute - 1) else continue
    changes[minute] = (after / before - 1.0).clamp(-0.05, 0.05)
  }

  changes
}

fn shared_changes(a: [Reading], b: [Reading]) -> List<(F64, F64)> {
  b_changes = plain_changes(b)
  plain_changes(a).filter_map((minute, x) => b_changes.get(minute).map(y => (x, y)))
}

fn plain_distance(a: [Reading], b: [Reading]) -> F64? {
  pairs = shared_changes(a, b)
  scale = (pairs.sum(((x, _)) => x * x) * pairs.sum(((_, y)) => y * y)).sqrt()
  if pairs.size < 60 or scale == 0.0 { return none }
  10_000.0 * (1.0 - pairs.sum(((x, y)) => x * y) / scale)
}

fn ragged_day(edit rng: random.Rng, noise: u16, loss: u8) -> List<Reading> {
  day = series(window_minutes, i => max(12_700 - dip(i, 5) - rng.between(0, noise), 0))
  var kept = List<Reading>()
  for reading in day {
    if rng.below(256) >= loss { kept.push(reading) }
  }

  kept
}

test "the vector code agrees with a plain version" (seed: u32, noise: u16, loss: u8) {
  var rng = random.new(seed)
  a = ragged_day(edit rng, noise, loss)
  b = ragged_day(edit rng, noise, loss)
  expect apart(a, b) == apart(b, a)
  match plain_distance(a, b) {
    some(expected) => expect apart(a, b) is some(found) and (F64(found) - expected).abs() < 0.6
    none => expect apart(a, b) is none
  }
}

// Judges two homes that have ten hours of readings, and dip just at these.
fn passes_with(a_dips: [Int], b_dips: [Int]) -> Bool {
  is_beyond_chance(Trace(dipping_at(600, a_dips), now), Trace(dipping_at(600, b_dips), now))
}

test "a perfect likeness needs two shared dips, and a loose one needs many" {
  expect not passes_with([10], [10])
  expect passes_with([10, 20], [10, 20])
  expect not passes_with([10], [20])
  expect not passes_with([10], [])

  // In both of these, two dips in three are shared.
  expect not passes_with([10, 20, 30], [10, 20, 40])
  shared = List.filled_by(6, i => 10 + 10 * i)
  expect passes_with(shared + [100, 110, 120], shared + [200, 210, 220])
}

test "the 60 shared minutes are counted before any are left out" {
  day = series(window_minutes, i => 12_700 - dip(i, 7))
  expect is_beyond_chance(Trace(day, now), Trace(day[..61], now))
  expect not is_beyond_chance(Trace(day, now), Trace(day[..60], now))
}

// How many standard errors the likeness is above none. It's 0 if either voltage never moves.
fn plain_score(pairs: [(F64, F64)]) -> F64 {
  total = pairs.sum(((x, y)) => x * y)
  if total <= 0.0 { return 0.0 }
  explained = total * total / (pairs.sum(((x, _)) => x * x) * pairs.sum(((_, y)) => y * y))
  total / (pairs.sum(((x, y)) => x * x * y * y) * max(1.0 - explained, 0.0)).sqrt()
}

fn lower_score(a: [Reading], b: [Reading]) -> F64 {
  pairs = shared_changes(a, b).sorted_by(((x, y)) => -x * y)
  if pairs.size < 60 { 0.0 } else { min(plain_score(pairs), plain_score(pairs[2..])) }
}

// Each home misses some of the wire's dips and some readings, and has dips of its own.
fn quiet_home(edit rng: random.Rng, wire_dips: [Int]) -> List<Reading> {
  readings = series(wire_dips.size, i => {
    own = if rng.chance(0.02) { rng.between(1, 200) } else { 0 }
    12_700 - own - if rng.chance(0.9) { wire_dips[i] } else { 0 }
  })

  readings.filter(_ => rng.chance(0.98))
}

test "a likeness is beyond chance just when it's 4 standard errors, with and without its best two" (
  seed: u32,
) {
  var rng = random.new(seed), passed = 0, refused = 0
  while passed < 5 or refused < 45 {
    dips = List.filled_by(rng.between(60, 150), _ => {
      if rng.chance(0.04) { rng.between(1, 400) } else { 0 }
    })

    a = quiet_home(edit rng, dips)
    b = quiet_home(edit rng, dips)
    score = lower_score(a, b)

    // The real code rounds the correlation to four places, which can move a score by this much.
    if (score - 4.0).abs() < 0.005 { continue }
    expect is_beyond_chance(Trace(a, now), Trace(b, now)) == (score > 4.0)
    if score > 4.0 { passed += 1 } else { refused += 1 }
  }
}

test "a meter is stuck once 60 changes in a row, or all that it has, are 0.2 V at most" {
  (size, moving, flicker, stuck_from) = each(
    (200, 140, 20, window_minutes - 60),
    (200, 141, 20, window_minutes),
    (200, 140, 21, window_minutes),
    (30, 0, 20, 0),
  )

  readings =
    series(size, i => 12_700 - if i < moving - 1 { 100 + 100 * (i % 2) } else { flicker * (i % 2) })
  expect Trace(readings, now).stuck_from == stuck_from
}
