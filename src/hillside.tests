// A simulated hillside whose wiring is known. Voltages come from Ohm's law: each home's current
// pulls down its own voltage, and that of every home that shares some of its cable.
import random
import ./names { Phase, Transformer, Wire }
import ./readings { Hundredths, Reading, Volts, Watts }

pub const now = 30_000_000

pub data Plan {
  seed: u32 = 1,
  wires: Size = 6,  // Three to a transformer.
  homes_per_wire: Size = 6,
  minutes: Size = 360,
  grid_sway: F64 = 0.2,         // Volts by which the whole hillside moves as one.
  transformer_sway: F64 = 0.1,  // The same for a transformer's three phases.
  meter_noise: F64 = 0.1,
  loss: F64 = 0.05,  // The share of readings that never arrive.
}

pub data House { wire: Wire, readings: List<Reading> }

// The houses on each wire come together, starting with the one nearest the transformer.
pub fn build(plan: Plan) -> List<House> {
  var rng = random.new(plan.seed), houses = List<House>(), supply = List<F64>()
  grid = List.filled_by(plan.minutes, _ => 130.0 + plan.grid_sway * rng.normal())
  for number in 0..plan.wires {
    if number % 3 == 0 {
      supply = grid.map(volts => volts + plan.transformer_sway * rng.normal())
    }

    wire = Wire { transformer: Transformer("t{number / 3}"), phase: Phase.all[number % 3] }
    for measured in run_wire(edit rng, plan, supply) {
      houses.push(House { wire, readings: measured })
    }
  }

  houses
}

fn run_wire(edit rng: random.Rng, plan: Plan, supply: [F64]) -> List<List<Reading>> {
  transformer_ohms = 0.04
  span_ohms = 0.1 / F64(plan.homes_per_wire)
  own_ohms = List.filled_by(plan.homes_per_wire, _ => 0.01 + 0.04 * rng.float())

  var measured = List.filled(plan.homes_per_wire, List<Reading>())
  for step, source in supply {
    // Now and then, somebody turns on an electric shower.
    amps = own_ohms.map(_ => 4.0 * rng.float() + if rng.chance(0.03) { 35.0 } else { 0.0 })
    var flow = amps.sum(), line = source - transformer_ohms * amps.sum()
    for home, drawn in amps {
      line -= span_ohms * flow
      flow -= drawn
      if rng.chance(plan.loss) { continue }
      volts = line - own_ohms[home] * drawn + plan.meter_noise * rng.normal()
      measured[home].push(Reading {
        minute: now - plan.minutes + 1 + step,
        volts: Volts(Hundredths.from_float(volts, :half_even) else panic("it's finite")),
        watts: Watts((drawn * volts).round().to_int() else panic("it's finite")),
      })
    }
  }

  measured
}
