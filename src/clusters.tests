import ./hillside { Plan, traces_of }

fn clusters_of(plan: Plan) -> List<List<Size>> {
  distances = Distances(traces_of(hillside.build(plan)))
  propose(distances, measure_scale(distances, none)).map(cluster => cluster.sorted()).sorted()
}

fn true_wires(plan: Plan) -> List<List<Size>> {
  size = plan.homes_per_wire
  List.filled_by(plan.wires, wire => List.filled_by(size, home => Size(wire * size + home)))
}

test "each wire's homes form one cluster" {
  plan = Plan { seed: each(1, 2, 3), wires: each(2, 6), homes_per_wire: each(3, 15) }
  expect clusters_of(plan) == true_wires(plan)
}

test "wires are told apart when the grid sways far more than they dip" {
  plan = Plan { seed: each(1, 2, 3), grid_sway: 4.0 }
  expect clusters_of(plan) == true_wires(plan)
}

test "phases are told apart when their transformer sways far more than they dip" {
  plan = Plan { seed: each(1, 2, 3), transformer_sway: 4.0 }
  expect clusters_of(plan) == true_wires(plan)
}

test "wires are told apart through noisy meters and lost readings" {
  plan = Plan { seed: each(1, 2, 3), minutes: 1_440, meter_noise: 0.4, loss: 0.3 }
  expect clusters_of(plan) == true_wires(plan)
}

test "homes with nothing in common stay alone" {
  plan = Plan { wires: each(0, 1, 2, 9), homes_per_wire: 1, minutes: each(10, 360) }
  expect clusters_of(plan) == true_wires(plan)
}
