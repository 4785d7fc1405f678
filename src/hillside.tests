// A simulated hillside whose wiring is known. Voltages come from Ohm's law: each home's current
// pulls down its own voltage, and that of every home that shares some of its cable.
import random
import ./names { HomeId, Phase, Transformer, Wire }
import ./readings { Hundredths, Reading, Volts, Watts }
import ./samples { now }
import ./traces { Trace }
import ./wiring { Facts }

pub const storm_minutes = 80

pub data Plan {
  seed: u32 = 1,
  wires: Size = 6,  // Three to a transformer.
  homes_per_wire: Size = 6,
  minutes: Size = 360,
  grid_sway: F64 = 0.2,         // Volts by which the whole hillside moves as one.
  transformer_sway: F64 = 0.1,  // The same for a transformer's three phases.
  storm_sway: F64 = 0.0,        // More volts of the grid's sway, in the last `storm_minutes`.
  t1_sway: F64 = 0.0,           // More volts of sway on t1 alone, as if it fed a welding shop.
  meter_noise: F64 = 0.1,
  loss: F64 = 0.05,      // The share of readings that never arrive.
  branching: F64 = 0.0,  // The share of poles that may hang off any earlier one, and not the last.
  neutral: F64 = 0.0,    // The shared neutral's resistance, as a multiple of a phase wire's.
}

pub data House { wire: Wire, readings: List<Reading> }

// ## What the server would know

pub fn traces_of(houses: [House]) -> List<Trace> { houses.map(house => Trace(house.readings, now)) }

// The homes at the visited positions are verified on their true wires.
pub fn facts_of(houses: [House], visited: [Int]) -> List<Facts> {
  all = traces_of(houses)
  List.filled_by(houses.size, i => Facts {
    id: HomeId("casa-{i}"),
    verified: if visited.has(i) { houses[i].wire } else { none },
    trace: all[i],
  })
}

// ## The simulation

// The houses on each wire come together, starting with the one nearest the transformer. A
// transformer's wires run along the same poles, and each has one house at every pole.
pub fn build(plan: Plan) -> List<House> {
  var rng = random.new(plan.seed), houses = List<House>()

  // With a generator of its own, a seed's homes draw the same currents whatever the layout.
  var layout_rng = random.new(~plan.seed)
  grid = List.filled_by(plan.minutes, step => {
    storm = if plan.minutes - step <= storm_minutes { plan.storm_sway } else { 0.0 }
    130.0 + (plan.grid_sway + storm) * rng.normal()
  })

  for number in 0..plan.wires.ceil_div(3) {
    sway = plan.transformer_sway + if number == 1 { plan.t1_sway } else { 0.0 }
    supply = grid.map(volts => volts + sway * rng.normal())
    poles = draw_poles(edit layout_rng, plan)
    phases = List.filled_by(min(3, plan.wires - 3 * number), _ => draw_usage(edit rng, plan))
    for phase, measured in run_transformer(plan, poles, supply, phases) {
      wire = Wire { transformer: Transformer("t{number}"), phase: Phase.all[phase] }
      for each in measured { houses.push(House { wire, readings: each }) }
    }
  }

  houses
}

// `fed_from` is an earlier pole, or none for the transformer.
data Pole { fed_from: Size? }

fn draw_poles(edit rng: random.Rng, plan: Plan) -> List<Pole> {
  List.filled_by(plan.homes_per_wire, pole => {
    earlier = if rng.chance(plan.branching) { rng.below(pole + 1) } else { pole }
    Pole { fed_from: Size.of(earlier - 1) }
  })
}

// What happens in one wire's homes. `amps` and `errors` have a list for each minute, with an item
// for each home. A reading that's lost has no error.
data Usage { own_ohms: List<F64>, amps: List<List<F64>> = [], errors: List<List<F64?>> = [] }

fn draw_usage(edit rng: random.Rng, plan: Plan) -> Usage {
  own_ohms = List.filled_by(plan.homes_per_wire, _ => 0.01 + 0.04 * rng.float())
  var usage = Usage { own_ohms }
  for _ in 0..plan.minutes {
    // Now and then, somebody turns on an electric shower.
    usage.amps.push(
      own_ohms.map(_ => 4.0 * rng.float() + if rng.chance(0.03) { 35.0 } else { 0.0 })
    )
    usage.errors.push(own_ohms.map(_ => draw_error(edit rng, plan)))
  }

  usage
}

fn draw_error(edit rng: random.Rng, plan: Plan) -> F64? {
  if rng.chance(plan.loss) { none } else { plan.meter_noise * rng.normal() }
}

// Returns the readings of each home on each phase.
fn run_transformer(
  plan: Plan,
  poles: [Pole],
  supply: [F64],
  phases: [Usage],
) -> List<List<List<Reading>>> {
  var measured = List.filled(phases.size, List.filled(poles.size, List<Reading>()))
  for step, source in supply {
    for phase, drops in drops_at_poles(poles, phases.map(usage => usage.amps[step]), plan.neutral) {
      usage = phases[phase]
      for home, drawn in usage.amps[step] {
        error = usage.errors[step][home] else continue
        volts = source - drops[home] - usage.own_ohms[home] * drawn + error
        measured[phase][home].push(Reading {
          minute: now - plan.minutes + 1 + step,
          volts: Volts(Hundredths.from_float(volts, :half_even) else panic("it's finite")),
          watts: Watts((drawn * volts).round().to_int() else panic("it's finite")),
        })
      }
    }
  }

  measured
}

// Returns the volts that each phase has lost at each pole, given the amps that are drawn there.
fn drops_at_poles(poles: [Pole], amps: [List<F64>], neutral: F64) -> List<List<F64>> {
  transformer_ohms = 0.04
  along = amps.map(drawn => drops_along(poles, drawn))
  List.filled_by(amps.size, phase => List.filled_by(poles.size, pole => {
    own = along[phase][pole]

    // The other phases are a third of a cycle away, so in the neutral their currents count as -1/2.
    others = along.sum(drops => drops[pole]) - own
    transformer_ohms * amps[phase].sum() + own + neutral * (own - others / 2.0)
  }))
}

// Each span of a wire carries the current of every home beyond it.
fn drops_along(poles: [Pole], amps: [F64]) -> List<F64> {
  span_ohms = 0.1 / F64(poles.size)
  var flows = copy amps, drops = List<F64>()
  for i, pole in reverse poles {
    if pole.fed_from is some(earlier) { flows[earlier] += flows[i] }
  }

  for i, pole in poles {
    drops.push((pole.fed_from.map(earlier => drops[earlier]) else 0.0) + span_ohms * flows[i])
  }

  drops
}

test "a shower dims its own branch most, and brightens the other phases through the neutral" {
  poles = [
    Pole { fed_from: none },
    Pole { fed_from: 0 },
    Pole { fed_from: 0 },
    Pole { fed_from: 1 },
  ]

  drops = drops_at_poles(poles, [[0.0, 40.0, 0.0, 0.0], [0.0, 0.0, 0.0, 0.0]], neutral: 1.0)
  expect drops.map(phase => phase.map(volts => volts.to_fixed(1)).join(" "))
    == ["3.6 5.6 3.6 5.6", "-0.5 -1.0 -0.5 -1.0"]
}
